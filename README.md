# A Nose for Bridges

A Nose for Bridges is a puzzle game that runs in a web page. A wooden puppet has to cross ravines, and his only bridge is his nose, which grows when he lies and shrinks when he tells the truth. Statements pass by on a line of cards, and you choose which he says, until his nose is exactly as long as the gap. The first are about crows and trees. Later ones are about his own nose and his previous remark, so the order comes to matter.

## Running it

The game is written in Stet, whose pages are experimental, and it has been tried only in Chromium. Run these commands in this folder.

    stet run --watch     # serves the page, and prints its address
    stet test            # runs the tests, for which it needs Chromium
    stet test --scripts  # also runs the scripts in test/, which need Python 3
    stet prove           # proves the claims
    stet release         # writes the site to site/dist

## Crossing ravine 1

Open the address that `stet run --watch` prints. On a first visit, the gap is 6 feet and his nose is 1 foot long. The scene has 2 crows, 3 trees and 1 sheep.

1. Press **Stop**, so that the cards wait for you. If “There are more crows than trees.” has already left the spotlight, click it to bring it back.
2. Press **Say it**. That's a lie, and its card is marked 3 ft, so his nose grows to 4 feet.
3. “There are exactly 3 trees.” is now in the spotlight. It's true, and would shorten his nose, so press the right arrow key to pass on to “There are no sheep.”
4. Press **Say it** again. That lie adds 2 feet, which makes 6. He walks across, and you win three stars.

The space bar does the same as **Say it**, and **How to play** lists the other keys.

## The rules

Those marked † come from [the brief](SPEC.md).

### Saying a card

- A statement is judged against the scene just before it's spoken, and never refers to the future.† The picture shows that scene.
- Lengths are whole numbers, and a lie adds its card's marked length.† A truth takes that length away, or the whole nose if that's less.
- Every ravine has a sequence of its statements that spans it exactly.† He crosses as soon as the nose fits, and one that's too long doesn't fit. A crossing is final, and can't be taken back.
- Each card can be said once. None is ever lost or doubled: each is either on the line or in the transcript.
- A card may join two statements with ", and" or ", or". "And" is true just when both halves are, and "or" when either is, or both. Both halves are judged against the same scene. It's one remark, with one mark and one verdict, and it mentions whatever either half mentions. The transcript gives each half's evidence, and says whether that half was true.
- Until he has spoken, any statement about his previous remark is false. If that's half of a card, the whole may still be true.
- A card is spoken, shouted or sung. Once it has been judged, a shouted card, which is dark, scares off one crow, if there are any. A sung card, which is green and ends in " ♪", draws one more sheep, unless there are five already. Singing doesn't itself mention the sheep.

### The line

- Time only moves the line, and changes no scene. Each card is lit for 3.5 seconds, and one that's allowed to pass comes round again. You can stop the line, or wind it by hand.
- He says the card that's lit at the press, which for a click or a tap is when it's let go.
- As the line rolls on by itself, the old card stays lit until the next is nearer the spotlight's place, give or take 0.1 seconds. If the line is stopped before then, the old card glides back. With reduced motion, the cards jump as the light passes.
- A card that you bring into the spotlight, by any move, is lit at once.

### Taking back and striking out

- Until he's across, you can take back the last remark, start over, or strike out any one remark with its × in the transcript. Striking out the last remark is just the same as **Take back**.
- A struck card returns to its old place on the line, in the spotlight. It costs no star and doesn't count toward the fewest remarks, and **Take back** never brings its remark back.
- The later remarks are said again in order, and so are judged afresh: their verdicts, evidence and lengths may change. If the nose fits on the way, he crosses there and then, with the usual stars and tune, and any remarks after that one are left unsaid and don't count. Otherwise striking out makes no sound.

### Quick presses

- Two presses of the main button within half a second count as one, unless another move comes between them. A strike that crosses counts as the first of the two, so the next key doesn't skip the result.
- A double click or tap on a × strikes out one remark. After a × is pressed, by any means, the space bar says the card in the spotlight at once, unless he has crossed.

### Stars and hints

- Crossing wins a star, using the fewest remarks wins another, and doing without the cricket's hints wins a third.
- A hint belongs to the attempt, which then never wins the third star. Reloading, leaving and starting over don't forget it. Crossing ends the attempt, and the next one starts fresh.

### What's kept

- The browser keeps each ravine's stars and its unfinished attempt, on the High Road too. Nothing that's kept wins a star without a crossing, or loses one.
- Coming back gives just the position that saying the same cards from the start gives, with the first card that's left in the spotlight, no hint on show and no sound. An attempt that can't be read or replayed is dropped.
- Each tab plays its own attempt. The one that last said, took back, struck out, started over or asked is kept. Z and R don't count when there's no remark to undo, and nor does playing again.
- If the browser can't save, the game still plays, and coming back gives the last position that was saved. If that lacks a hint that has since been given, the ravine opens fresh instead.

### The roads and their addresses

- The story's twenty ravines lead home. The open road of generated ravines follows, and after ravine 2⁶³ − 2 it comes round to 21. The High Road has thirty harder ones, H1 to H30, whose cards may be joined or sung.
- A number always means the same ravine, and so does each of H1 to H30, since links and saved stars go by them. So `/?ravine=1883` or `/?ravine=H7` opens the same puzzle for everyone. A High Road ravine has no other spelling.
- The address always names the ravine. One that doesn't, such as `/`, opens the first uncrossed ravine, never on the High Road, and is replaced. If it gave a ravine that isn't valid, the page says so, in the title's place, until the next move. Picking a ravine is a move, but opening a dialog or turning the sound off isn't.
- **Next ravine** goes up by one, and from H30 to the open road's first uncrossed ravine. Ravine 20's result also offers **The High Road**, which opens its first uncrossed ravine, or H1 if all are crossed.
- **Ravines** lists the story, all of the High Road, and then the open road's crossed ravines and its first uncrossed one, in order of number. The story and the High Road each have their own total.

### The High Road's puzzles

- Each has exactly one shortest way across, counting order, and none can be crossed by lies alone. No two ravines have the same statements.
- H1, H2 and H3 teach "and", "or" and singing, in 3 remarks each. H4 to H10 take 4, H11 to H20 take 5, and H21 to H30 take 6.
- From H4 on, a ravine has five to seven differently worded cards, and a gap of 20 feet at most. At least two cards are joined, at least one is sung, and at least one is about the number of sheep. A joined card's halves are about different things, out of the scenery, the nose and the previous remark. The shortest way uses a joined card and a sung one.

### Screens and fonts

- The five promised sizes are 375×667, 844×390, 900×700, 960×600 and 1024×600. At those, with the browser's usual font size of 16 pixels, a ravine opens with the scene, the spotlight, **Say it**, **Stop** and **Take back** wholly on the screen. The cricket's words never move those buttons.
- In any window of at least 280 pixels each way, every card shows all of its words and its length, in type of at least 10 pixels. The page may scroll up and down, but never sideways.
- With any font size from 16 to 24 pixels, the cards are whole at the promised sizes, and at 1280×800 and 1920×950. The buttons may then take a scroll. At those last two sizes, a larger font gives larger words on the cards.

### Known limits

- The notice of a failed save can cover the main button until it's dismissed.
- In high contrast, **Ravines** hides the open ravine's name.

## What's proved

These hold for every puzzle and every order of play, provided that the code doesn't crash or run forever.

The proofs are about the rules, and not the page around them. So for all that follows, **only tests check** that:

- the page shows what the rules worked out, in the cards' English, the picture, the transcript, the cricket's words, the stars and the list of ravines
- each key, button and × makes the right move, and a double press counts once
- the card that looks lit is the one in the spotlight, and the light passes at the right moment
- each address opens the right puzzle
- attempts and stars are saved at the right moments and read back, with the High Road's stars kept apart

The proved rules are:

- **Judging** (statement.stet, meaning.stet). Each verdict matches a separate account of what the statement means. Verdicts agree with each other: of "more", "fewer" and "equal", say, just one is true. A joined card's verdict agrees with those of its halves, and it mentions whatever either half does.
- **Speaking** (puzzle.stet). The verdict comes from the scene before the remark. A lie adds its mark, and a truth takes its mark away, or the whole nose. Only that card is used up. The scenery changes only by a shout's crow or a song's sheep, after the verdict. Only an exact nose fits.
- **The spotlight** (play.stet, line.stet). Speaking says the card in the spotlight, unless he's across or has no cards. Each step of the line brings the next card, and after the last the first.
- **The past stays put** (attempt.stet). A later remark changes no earlier one. Taking one back, or starting over, restores the puzzle just as it was.
- **Striking out** (attempt.stet, play.stet). The earlier remarks stay as they were. The later ones stay in order and are judged afresh, and only a crossing leaves any unsaid. Unless he crosses, the struck card is in the spotlight and the rest of the line is as it was. Any hint on show is cleared. Striking out the last remark is just the same as **Take back**.
- **No card is lost or doubled** (attempt.stet). The cards that were said and those on the line are together just the ravine's cards.
- **A crossing is final** (play.stet). No move changes an attempt once he's across.
- **Every ravine can be crossed** (ravine.stet, solver.stet, road.stet, open_road.stet). A puzzle can be played only once the solver has found a way across it. The solver always ends, and finds a shortest way whenever there is one. Every ravine is at most 20 feet wide, and starts with no previous remark.
- **A High Road ravine has one shortest way, and none by lies alone** (tightrope.stet, road.stet). All thirty are checked as the page is built, and one that failed would stop the build. The check is proved to miss no way across.
- **Labels, such as 7 or H7** (play.stet, ravine_id.stet). No move takes an attempt to another ravine. A label reads back as its own ravine, no two ravines share one, and a High Road ravine has no other spelling.
- **What comes next** (road.stet) is always a ravine that a link can give. The High Road is entered at its first uncrossed ravine, and goes up by one. After H30 comes the open road's first uncrossed ravine.
- **Coming back** (attempt.stet, play.stet, saved.stet). An unfinished attempt that was kept comes back with every remark, and remembers whether the cricket helped. A damaged one gives the position that saying its cards gives, or a fresh ravine. On arrival he's never across, the line is at its first card, and no hint is on show. Keeping an attempt touches no stars, and no other ravine's attempt.
- **The cricket's hints are right** (hint.stet, play.stet). He has one until you're across. A card that he picks is on a shortest way from where you stand, which may be too long to win the second star. He sends you back only when saying more can't get you across, and by the fewest take-backs that would help. He doesn't consider striking out. A hint that's on show is about the present position, and has cost its star.
- **Stars** (progress.stet, play.stet). They're won just when he's across. The second is missed just when there's a shorter way, and the third just when the cricket has helped in this attempt. No move forgets his help, but a reload can, if it couldn't be saved or another tab has saved over it. A crossing never lowers a ravine's stars, or changes another's.
- **The open road's list** (progress.stet), under **Ravines**, has each crossed ravine and the first uncrossed one, in order and once each, and no other.
- **The line's timer changes no scene** (line_clock.stet, app.stet). It only moves the line on by a card. That no other timer changes the scene is partly checked by the compiler, which lets only the keys and the panels with the buttons say or unsay a card. It wouldn't notice a timer that went through one of those, so tests also wait ten minutes with the line rolling, and a week with it stopped.

The types keep two more rules: a length is a whole number that's never negative, and the scene that a statement is judged against holds nothing about the future.

Some conditions aren't proved, but are checked as the game runs, such as that a clicked card is on the line, or that he's across before playing again. If one fails, that press is undone.

## What's only tested

- **A card's words say what's judged,** never refer to the future, and get the right evidence. reader.tests judges a sentence by its English alone. It's compared with the game on all scenery, noses up to 64 feet and every kind of previous remark, on joined pairs of every kind, and on generated cards.
- **A number keeps its ravine.** golden/ravines.txt records the story, the open road's first 100 and five far along it, and golden/high_road.txt records H1 to H30. If either test fails, mend the code and not the file.
- **The High Road is built to its plan.** high_road.tests checks each ravine's cards and its shortest way. audience.tests also reads all thirty off the page and tries every order of their cards, to find one shortest way of the right length, and a truth in every way.
- **The open road's generator finds a ravine.** It tries puzzles until the solver accepts one, and is tested on the first 200 numbers and on random ones.
- **The picture shows the scene.** Tests count what's in sight, and check that nothing covers it, on phones too. test/picture.py also counts by pixels, and fails if a thing is transparent or hardly differs from its background. It looks only at how seven ravines open, under all five skies, and at the sheep that a song draws on H3, on a desktop's screen.
- **The page follows the rules.** audience.tests plays eight ravines, two of them on the High Road, by what can be seen, against a model that uses none of the game's code. It compares the scene, the spotlight, the transcript, the hints and the saved stars, across reloads, visits elsewhere and remarks that are struck out. Other tests cover the ruler, the keys, the focus after a ×, quick and double presses, several tabs, bad links, and damaged or full storage, and one plays the whole story. After every event in them, the address has to name the ravine that's open. test/back.py tries Back to a page that the browser has kept in memory.
- **He says the card that's lit.** test/gliding.py keeps the page's clock, and looks every ten milliseconds at which card is lit and which is nearest, on the level line and the upright one, and with reduced motion. It also makes moves, and opens a dialog, in mid-glide.
- **Quick presses count once.** resting.tests crosses by every kind of move, and presses the main button during its rest.
- **The cricket's introductions** were checked by reading. Tests check only ravine 12's rule, and the ways across that he counts on 17 and 20.

**It fits the screen.** The words were measured in Liberation Serif, and a device may have a wider font. Each promise has its own file:

- **The buttons are in reach** (screens/in_reach.tests). At the promised sizes, the whole story, all of the High Road and two of the open road's ravines open with the buttons on the screen and each card's words inside it. On ravines 1, 20 and H25, the cricket doesn't move the buttons. On other phones from 280 pixels wide, either way up, ravine 20's scene, spotlight and **Say it** fit on the screen together, though that may take a scroll.
- **Nothing is cut off on those phones** (screens/uncut.tests). The longest joined cards can be read, and nothing runs off the side.
- **The transcript can be used** (screens/wings.tests). On larger screens, nothing beside the stage is cut off. With six remarks on H25, each × can be scrolled to, covers no word, and strikes out just its own remark at a double click or tap.
- **The cards can be read in any window** (test/legible.py), in and out of the spotlight, and the page doesn't scroll sideways. Each ravine of the story and the High Road is tried in six windows of 280 pixels or more, drawn from all shapes and from the edges of each layout. A few are followed to a crossing, and to their last card.
- **They can be read in a larger font** (test/enlarged.py). The same checks are made with a font of 24 pixels at the seven sizes above, and with one smaller font at one of them.

The other animations were checked only by eye. With 1,000 ravines crossed, the list was timed by hand, and opens in about half a second. Tests check that notes are played, and are stopped when the sound is turned off, but not how they sound.

## The code

The program is in site/src. A view's style sheet is beside it, and so are a file's tests.

| Part | Files |
|-|-|
| The rules, with no vars or views | statement, meaning, wording, puzzle, solver, ravine, attempt, hint, line, progress, play |
| The ravines | road leads to the three roads, which are story, open_road and high_road. They're built on ravine_id, level and tightrope. |
| The state, input and sound | game has the moves, and a table of what follows each. Around it are address, leaflets (the dialogs), line_clock, saved, keyboard and sound. |
| The views | app is the page, stage/ has the SVG, and panels/ has the HTML around it. There, clothesline places the cards, offer draws them, and controls has their buttons. |
| Tests that span several files | audience, reader, resting, striking and screens/ |
| The tests' helpers | playing, ravine_3, toy_cards and screens/measuring |

The scripts in test/ drive the built site in Chromium, and share the code in test/helpers.

The page uses Stet's look, icons, dialog and shortcuts. It leaves out toasts, since a verdict or the notice of a bad link has to stay in sight until the next move, and tooltips, since the few buttons without words have familiar icons.
