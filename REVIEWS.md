# Reviews

## 2027-01-08, at 1e12ded

**No bug found.** The built site was played in Chromium, by mouse, touch and keys.

### What I tried

- **The rules, proved ones included.** About 3,000 random moves, 630 of them strikes, with hints and reloads, at three screen sizes. They covered ravines 1 to 24, H1 to H30, 1883, 2⁵³ + 1 and 2⁶³ − 2. Verdicts, lengths, the line, the hints and the saved stars all matched a new model that reads only the cards' English.
- **The ravines.** I tried every order of those ravines' cards in that model. Each can be crossed, and each High Road ravine has one shortest way, of the promised length. Another 150 random ravines each opened in under 0.2 seconds.
- **Doing it twice.** 264 double clicks and taps on a ×, quick and slow, at six sizes, including ones that take him across. Each struck out one remark and did nothing else. A held Enter counts once, and Ctrl+C, Ctrl+Z and Ctrl+S make no move.
- **Saved work.** Back and Forward, two tabs, full storage, damaged attempts and stars, 17 odd links, and the ends of each road.

### For the owner to decide

I saw each of these. None is clearly against the rules, but a player could mind.

1. **A strike can end the attempt before the player has finished tidying.** On ravine 23, say the cards that begin "My nose is an odd", "The number of sheep", "I just told", "The crows and trees", "I just mentioned" and "My nose is shorter". Striking out the first and then "I just mentioned" wins three stars. In the other order, he crosses at the first strike with two, and that's final. Play again can win the third. Should a strike be able to cross for you?
2. **After a strike that crosses, the next key skips the result.** On ravine 3, say the ticket's (d), (b), (c) and (e), and press the first ×. The space bar or Enter, a moment later, opens ravine 4 before the stars can be seen, though they're saved. The space bar is the usual key after a ×. Should it rest for half a second, as it does after Say it?
3. **The cricket doesn't know about striking out.** In that same position he says "There’s no way across from here. Take back 3 remarks.", and takes a star, though one × would cross. The ticket's case 5 accepts a hint like that.
4. **Following every hint can still miss the star for the fewest remarks.** On ravine 3, say "There are more crows than trees.", and then do as he says. He crosses in 4, with one star. The cricket doesn't say that starting over would be shorter.
5. **A hint can be forgotten.** Open ravine 1 in two tabs. Ask the cricket in one, say a card in the other, and then reload the first and cross: "Without a hint". The same comes of a hint and a reload when storage is full. Both follow from README.md's rules for what's kept.
6. **Ravine 12's advice can be read as false.** It says "Own up to a truth and you’ve lied." Say "The trees and sheep are equal in number." and then "I just told the truth.", and both are rightly judged true.
