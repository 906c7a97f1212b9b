# Reviews

## 2027-01-08, at 1e12ded

**No bug found.** The built site was played in Chromium, by mouse, touch and keys.

### What I tried

- **The rules, proved ones included.** About 3,000 random moves, 630 of them strikes, with hints and reloads, at three screen sizes. They covered ravines 1 to 24, H1 to H30, 1883, 2⁵³ + 1 and 2⁶³ − 2. Verdicts, lengths, the line, the hints and the saved stars all matched a new model that reads only the cards' English.
- **The ravines.** I tried every order of those ravines' cards in that model. Each can be crossed, and each High Road ravine has one shortest way, of the promised length. Another 150 random ravines each opened in under 0.2 seconds.
- **Doing it twice.** 264 double clicks and taps on a ×, quick and slow, at six sizes, including ones that take him across. Each struck out one remark and did nothing else. A held Enter counts once, and Ctrl+C, Ctrl+Z and Ctrl+S make no move.
- **Saved work.** Back and Forward, two tabs, full storage, damaged attempts and stars, 17 odd links, and the ends of each road.

### For the owner to decide

I saw each of these. None is clearly against the rules, but a player could mind.

1. **A strike can end the attempt before the player has finished tidying.** On ravine 23, say the cards that begin "My nose is an odd", "The number of sheep", "I just told", "The crows and trees", "I just mentioned" and "My nose is shorter". Striking out the first and then "I just mentioned" wins three stars. In the other order, he crosses at the first strike with two, and that's final. Play again can win the third. Should a strike be able to cross for you?
2. **After a strike that crosses, the next key skips the result.** On ravine 3, say the ticket's (d), (b), (c) and (e), and press the first ×. The space bar or Enter, a moment later, opens ravine 4 before the stars can be seen, though they're saved. The space bar is the usual key after a ×. Should it rest for half a second, as it does after Say it?
3. **The cricket doesn't know about striking out.** In that same position he says "There’s no way across from here. Take back 3 remarks.", and takes a star, though one × would cross. The ticket's case 5 accepts a hint like that.
4. **Following every hint can still miss the star for the fewest remarks.** On ravine 3, say "There are more crows than trees.", and then do as he says. He crosses in 4, with one star. The cricket doesn't say that starting over would be shorter.
5. **A hint can be forgotten.** Open ravine 1 in two tabs. Ask the cricket in one, say a card in the other, and then reload the first and cross: "Without a hint". The same comes of a hint and a reload when storage is full. Both follow from README.md's rules for what's kept.
6. **Ravine 12's advice can be read as false.** It says "Own up to a truth and you’ve lied." Say "The trees and sheep are equal in number." and then "I just told the truth.", and both are rightly judged true.

## 2027-01-08, second review, at d6a02c1

**One bug found, in the layout.** I found none in the rules or in saved work. I looked where the first review didn't, on the built site in Chromium. Phones, touch and high contrast were emulated.

### What I tried

- **The picture.** After each of 1,500 random moves on ravines 1 to 20 and H1 to H30, the scenery, the nose's drawn length, the bubble, the spotlight's place and the words for a screen reader were right.
- **The cricket's introductions.** I compared all fifty with every way across their ravines. What they say of counts, orders and truths is so, apart from ravine 12's, above.
- **Double presses on the other controls.** 96 double clicks and taps, at three sizes, where the first press puts another control under the pointer: a crossing remark, Next ravine, Play again, The High Road, and picking from or closing Ravines. Each counted once.
- **Keys and focus.** Held keys, Caps Lock, a focused button that becomes disabled, keys in and after a dialog, and Back with one open.
- **Saved stars.** Back to a page in memory after winning stars elsewhere, blocked storage, and storage that fills and then has room again, which saves the stars won meanwhile.
- **Screens.** Eight ravines at 144 sizes from 320×320 to 2560×1080, all fifty at the smallest phone sizes and with larger or wider type, and high contrast.

### Bugs

1. **The cards can't be read in a small window that's wider than it's tall,** such as half of a phone's split screen.
   - **Input:** open `/?ravine=1` at 412×375.
   - **Right answer:** each card's words and length can be read, since a player can't tell a lie from a truth without them. README.md says that on phones from 280 pixels wide, either way up, even the longest joined cards can be read, and nothing runs off the side.
   - **What it did:** the card in the spotlight reads "There are more crows", with "than trees." hidden behind the next card. That one reads "There are exactly", with "3 trees." cut off. Scrolling doesn't show them. All fifty ravines have a card that's cut off at this size. At 360×320 the page also runs off the side, and takes the cards' lengths with it. At 480×320, a small phone on its side, eight ravines are affected: on 18, "The crows and trees are equal in number!" loses its last line. At 533×320 and 568×320 all fifty can be read.

### For the owner to decide

README.md names the gaps behind the first two.

1. **Enlarged text hides cards' lengths.** Set the browser's font size to 24 pixels, Chromium's "Very large", and open ravine 20 at 1920×950. The length on "The crows and clouds are equal in number." is cut off, and can't be scrolled to. 34 of the fifty ravines have such a card, and at 844×390, 36 have words that overflow a card. At 20 pixels the cards fit, but Say it runs below the screen on some ravines at four of the five promised sizes.
2. **A wider font pushes buttons off the screen.** With DejaVu Serif in place of the page's fonts, Take back runs below the screen on 30 ravines at 375×667, such as 8, and Say it does on seven at 900×700, such as H12. The cards still fit.
3. **A late press says the next card, before it has reached the middle.** Open ravine 3 at 1280×800, and press the space bar just as the line starts to move. He says "There are more clouds than sheep.", though "There are more crows than trees." is still over Say it, and stays the nearest for 0.3 seconds of every 3.5. A click that begins before the line moves and ends after it does the same. Take back undoes it, unless it crosses. Should the old card count until the new one arrives?
4. **The notice of a failed save covers the main button.** With storage full, cross ravine 1 at 1280×800 or 1024×600. "Your changes couldn't be saved on this device." lies over Next ravine, and then over Say it, until it's dismissed. After that, crossing ravine 2 gives no notice, though its stars aren't saved either.
5. **In high contrast, Ravines hides the open ravine's name.** With forced colors on, light or dark, open ravine 3 and then Ravines. "3. Shepherd’s Leap" is almost the color of its background. The rest of the list can be read.
