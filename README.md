# A Nose for Bridges

A puzzle in a toy theater. A wooden puppet crosses ravines by lying until his nose is exactly long enough to be a bridge.

Statements pass by on a line, and **Say it** (or the space bar) speaks the one in the spotlight. They start with crows and trees, and move on to his own nose and his previous remark, so the order comes to matter. You can stop the line, take a remark back, or ask the cricket for a hint. **How to play** lists the keys.

Twenty ravines lead home, and an endless road of generated ones follows. An address such as `/?ravine=1883` opens the same puzzle for everyone. Your stars are kept in the browser, but an unfinished attempt isn't.

    stet run --watch    # serves the page, and prints its address
    stet test           # runs the tests, for which it needs Chromium
    stet prove          # proves the claims
    stet release        # writes the site to site/dist

It's written in Stet, whose pages are experimental. This one has been tried only in Chromium.

## The rules

From [the brief](SPEC.md):

- A statement is judged against the scene just before it's spoken, and never refers to the future.
- Lengths are whole numbers. A lie adds its marked length, and a truth takes some away.
- Every ravine has a sequence of its statements that spans it exactly.

Where the brief is silent:

- A truth takes away its marked length, or the whole nose if that's less.
- Each card can be said once. One that's allowed to pass comes round again.
- He crosses as soon as the nose fits. A nose that's too long doesn't fit.
- Until he has spoken, any statement about his previous remark is a lie.
- A dark card is shouted. Once it has been judged, it scares off one crow, if there are any.
- Crossing wins a star, using the fewest remarks wins another, and doing without a hint wins a third. Starting over doesn't forget a hint, but playing the ravine again does.

## What's proved

These hold for every puzzle and every order of play, for calls that return.

- **Speaking** (puzzle.stet). The verdict comes from the scene before the remark. The nose changes as the rules say, so it grows at every lie and never at a truth. Only that card is used up, and the scenery changes only by a shout's crow.
- **The past stays put** (attempt.stet). A later remark changes no earlier one. Taking one back, or starting over, restores the puzzle just as it was.
- **Every ravine can be spanned** (ravine.stet, solver.stet). The solver finds a way across whenever there is one, and there's none shorter. It's run on each puzzle as that becomes a ravine, and an attempt can be made on nothing else.
- **The cricket's hints are right** (hint.stet). A card that he picks is on a shortest way across. He sends you back only from a dead end, and only as far as is needed.
- **Recording a result** (progress.stet) keeps the better of the old and new stars, and changes no other ravine's.

The types keep two more rules: a length is a whole number that's never negative, and a statement is judged from a `Scene`, which holds nothing about the future.

## What's only tested

- That each statement is judged as its English words would suggest, and that its evidence is right. The proofs take the judging of a statement as given.
- That the road's generator finds a ravine. It tries puzzles until the solver accepts one, and is tested on the first 200 numbers and on random ones.
- The page: that it draws the scene that's judged, that the nose matches the ruler, that a press says the card in the spotlight, and the keys, the hints' words, and the awarding and saving of stars. One test plays the whole story.

The animations were checked only by eye. The sound's code runs in the tests, but nothing checks how it sounds.

## The code

It's all in site/src.

| | |
|-|-|
| The rules, with no vars or views | statement, wording, puzzle, solver, ravine, attempt, hint, line, progress |
| The ravines | level, story, road |
| The state, input and sound | game, saved, keyboard, sound |
| The views | app, stage/ for the SVG, and panels/ for the HTML around it |

The page uses Stet's look, icons, dialog and shortcuts. It leaves out toasts, since a verdict has to stay in sight while you plan the next remark, and tooltips, since the few buttons without words have familiar icons.
