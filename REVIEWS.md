# Reviews

## 2027-01-08, of e58f114

**Tried,** on the built page in Chromium, by mouse, touch and keyboard: the ticket's cases 1, 2, 3 and 5, prices that need rounding, pulls that are called off or leave the picture, double presses, pencils that touch at the very edge, the Prefect on each desk, and a new duel while it thinks. Also reloads, old and damaged saves, full storage, two tabs, dark mode, and screens from 320 pixels wide. In the rules alone, 9,000 random duels with Place your own, half of them crowded, had no panic, no overlap over 0.01 mm and no flick over 1.5 seconds, and each played over exactly. Nothing was wrong in the prices, the physics or the winner.

### Bugs

**1. On a phone that's on its side, the survivors' lineup is missing or too small to see.**
- *Input:* the ticket's case 5, on a touch screen of 667 by 320 pixels, a size that the tests use. Between two friends on Maths, flick Red 2H and Blue 2B at strength 40, and then the HBs in turn at strength 1 until the bell.
- *Right answer:* the result shows six pencils in order of height, with their lengths. SPEC.md says "The survivors line up by height at the end", and case 5 reads its last two.
- *Seen:* "Red wins!", the reason, "All present." and the buttons, with no lineup. Its picture is 0 pixels tall, and nothing scrolls to show it. It's 0 at 740 by 304 too, 5 at 640 by 360 and 19 at 667 by 375. A knockout gives 12 at 667 by 320. A small upright phone has the same trouble, with 16 at 320 by 500 and 0 at 320 by 460.

**2. On the smallest such phones, Rematch is off the screen.**
- *Input:* the same duel, at 568 by 320.
- *Right answer:* Rematch can be pressed. It's the only way to have Blue go first.
- *Seen:* the button begins 326 pixels down, and a swipe doesn't scroll to it. At 640 by 304, its lower half is cut off.

### For the owner to decide

README.md names or implies each of these gaps, and each was seen.

- **A finger's double tap on Put down places the friend's pencil too, for good.** In a new duel between two friends with Place your own, it puts down both 2Bs, and Blue never gets to choose. A mouse's double click is one press, but its triple click does the same. Should a double tap be one press?
- **A forgotten tab overwrites the duel, with no warning.** Open a new duel in two tabs. Play three flicks in the first, losing Red 2B, and then one in the second. Reload the first: its three flicks are gone, and Red 2B is back at 150 mm. Should a tab that's behind say so, or catch up?
- **With full storage, a duel is lost with no warning.** The next flick removes the save, the page says nothing, and a reload opens as on a first visit. Should the page say that it isn't saving?
- **Start, in New duel, replaces an unfinished duel** without saying so, and there's no way to get it back. Should the dialog warn of that?
- **Going back to a page from before the grades' prices would change saved duels.** With `flat_count` taken out of a save, as that page ignores it, a 2B that had paid 5 mm came back having paid 4, and a millimeter longer. It matters only if that release is ever served again.
- **Rounding makes the cheapest flicks far from a quarter apart.** At strength 31 or 33, a 2B pays 2 mm, twice an HB's 1, and a 2H also pays 1. At 39, a 2H and an HB both pay 3. The Rules say only "a quarter", and a millimeter can settle a duel at the bell. Is that close enough?

### What's called proved

These six slips were planted together in a copy, and `stet prove` still passed. None is in the program, and README.md now says that these things are only tested.

- A person's free flicks aren't saved.
- Most of the computer's places aren't saved.
- A reload starts the saved duel afresh.
- Cancel starts a new duel.
- Moving the Strength slider flicks.
- An interrupted touch flicks.

## 2027-01-08, second review, of 3b49640

The code is the same as above, so those two bugs are still open. This review looked where that one didn't.

**Tried,** on the built page in Chromium: Back at each stage of the computer's turn, with a fast server and a slow one, and storage that's blocked outright. Also windows from 320 by 180 to 3840 by 2160, high contrast, turning a phone during a slide or a drag, a duel that ends behind a dialog, Escape after dialogs, a held Enter, double taps in the notebook and on the result, and the Prefect on a processor six times slower. In the code alone, 10 million positions of the price tag had no panic, and nor did 1,400 duels with the computer playing. Nothing was wrong in the prices or the winner.

### Bugs

**1. Going Back to a page that was left on the computer's turn destroys the saved duel, with no warning.**
- *Input:* in one tab, on a first visit, flick Red HB at strength 10. While the computer shows its arrow and price tag, go to another site. Open the game again by its address, and play on to "18 flicks until the bell". Then go Back two pages, to the first visit.
- *Right answer:* the duel with 18 flicks left. README.md says "Going Back to the page also finds the duel as it was last saved", and SPEC.md that length never comes back.
- *Seen:* "22 flicks until the bell", in 9 tries out of 9. The later flicks are gone from the save too, and Blue has played a different first flick. In one try, Red's fallen 2B and HB were both back on the desk, and Blue 2B grew from 82 mm to 126.
- *Placing does it too.* Leave about a second after Put down against the Prefect, start a duel between friends on Art in another tab, and play two flicks. Close that tab, and go Back in the first. The Art duel is replaced by the old one on Maths.
- *When:* leaving on Red's turn lost nothing. Leaving just as the computer began to think lost the duel only when the server took 2.5 seconds to answer.

**2. In a small window that's wider than it's tall, the desk is tiny or missing.**
- *Input:* open the page on a touch screen of 412 by 380 pixels, about half of an upright phone in split screen.
- *Right answer:* a desk that can be played on. At 412 by 420 it's 125 by 190 pixels.
- *Seen:* the desk is 30 by 20 pixels. It's 14 by 9 at 393 by 360, and at 360 by 330 there's no desk at all. Nothing scrolls to it. The headline is cut to "o flick", so it doesn't say whose turn it is, and the news runs over the title. At the end, the result is a strip 48 pixels wide, with Rematch off the screen.
- *Also:* with a mouse at 426 by 240, which is a 1280 by 720 window at 300% zoom, the desk is 42 pixels wide. On a phone on its side at 568 by 320, the desk is usable, but the first word of the instructions is off the top, as in "it in your zone, and press Put down."

**3. In high contrast, New duel doesn't show what's chosen.**
- *Input:* with forced colors, as in Windows' contrast themes, open New duel and click Prefect and Art. This was emulated in Chromium.
- *Right answer:* the chosen opponent, desk and places are marked, as they are in ordinary colors.
- *Seen:* all nine cards have the same border and background, and no tick or dot, in both a light and a dark theme. In the light one, the Sound icon and the picked pencil's grade and length are also almost white on white.

**4. Going Back to a tab that was already behind doesn't find the saved duel.**
- *Input:* open a new duel between friends in two tabs. In the second, flick Red 2B at strength 40 and Blue 2H at 50. In the first, go to another site and then Back.
- *Right answer:* 22 flicks left, with Red 2B at 145 mm and Blue 2H at 144, by the sentence of README.md that's quoted in bug 1.
- *Seen:* 24 flicks left, and six pencils of 150 mm. The save still has both flicks, so nothing is lost until that tab is played in.

### For the owner to decide

README.md names or implies each of these gaps, and each was seen.

- **The computer doesn't try a free flick with a long pencil, so it can throw away a lead at the bell.** In a position set up for it, Blue had the last flick and led by 450 mm to 449, so a free nudge would win. None of 13,440 trials was free. In 60 tries each, the Daydreamer won 3, the Classmate 8 and the Prefect 45. It's rarer in play: between two Classmates, Blue failed to win 3 of the 47 duels that it led before the last flick. Should it try gentle flicks too?
- **On an upright phone, the news is off the screen after a flick by the sliders.** At 375 by 667, "Blue to flick" and "Red 2B paid 40 mm. Blue HB fell off!" are above the top, and the lengths and the bell are below the bottom. Only the glow on the pencils says whose turn it is, until the player scrolls. Should the news come back into view?
- **Two presses of Enter can do something final.** On a pencil in the notebook, the first picks it and the second flicks it, unaimed. On Show the result, the second is Rematch, which replaces the finished duel. A held Enter and a double tap did no harm in the notebook. Should Enter on a slider flick, when it doesn't place?
