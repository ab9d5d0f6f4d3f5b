# Reviews

## 2027-01-08, of e58f114

**Tried,** on the built page in Chromium, by mouse, touch and keyboard: the ticket's cases 1, 2, 3 and 5, prices that need rounding, pulls that are called off or leave the picture, double presses, pencils that touch at the very edge, the Prefect on each desk, and a new duel while it thinks. Also reloads, old and damaged saves, full storage, two tabs, dark mode, and screens from 320 pixels wide. In the rules alone, 9,000 random duels with Place your own, half of them crowded, had no panic, no overlap over 0.01 mm and no flick over 1.5 seconds, and each played over exactly. Nothing was wrong in the prices, the physics or the winner.

### Bugs

**1. On a phone that's on its side, the survivors' lineup is missing or too small to see.**
- *Input:* the ticket's case 5, on a touch screen of 667 by 320 pixels, a size that the tests use. Between two friends on Maths, flick Red 2H and Blue 2B at strength 40, and then the HBs in turn at strength 1 until the bell.
- *Right answer:* the result shows six pencils in order of height, with their lengths. SPEC.md says "The survivors line up by height at the end", and case 5 reads its last two.
- *Seen:* "Red wins!", the reason, "All present." and the buttons, with no lineup. Its picture is 0 pixels tall, and nothing scrolls to show it. It's 0 at 740 by 304 too, 5 at 640 by 360 and 19 at 667 by 375. A knockout gives 12 at 667 by 320. A small upright phone has the same trouble, with 16 at 320 by 500 and 0 at 320 by 460.

**2. On the smallest such phones, Rematch is off the screen.**
- *Input:* the same duel, at 568 by 320.
- *Right answer:* Rematch can be pressed. It's the only way to have Blue go first.
- *Seen:* the button begins 326 pixels down, and a swipe doesn't scroll to it. At 640 by 304, its lower half is cut off.

### For the owner to decide

README.md names or implies each of these gaps, and each was seen.

- **A finger's double tap on Put down places the friend's pencil too, for good.** In a new duel between two friends with Place your own, it puts down both 2Bs, and Blue never gets to choose. A mouse's double click is one press, but its triple click does the same. Should a double tap be one press?
- **A forgotten tab overwrites the duel, with no warning.** Open a new duel in two tabs. Play three flicks in the first, losing Red 2B, and then one in the second. Reload the first: its three flicks are gone, and Red 2B is back at 150 mm. Should a tab that's behind say so, or catch up?
- **With full storage, a duel is lost with no warning.** The next flick removes the save, the page says nothing, and a reload opens as on a first visit. Should the page say that it isn't saving?
- **Start, in New duel, replaces an unfinished duel** without saying so, and there's no way to get it back. Should the dialog warn of that?
- **Going back to a page from before the grades' prices would change saved duels.** With `flat_count` taken out of a save, as that page ignores it, a 2B that had paid 5 mm came back having paid 4, and a millimeter longer. It matters only if that release is ever served again.
- **Rounding makes the cheapest flicks far from a quarter apart.** At strength 31 or 33, a 2B pays 2 mm, twice an HB's 1, and a 2H also pays 1. At 39, a 2H and an HB both pay 3. The Rules say only "a quarter", and a millimeter can settle a duel at the bell. Is that close enough?

### What's called proved

These six slips were planted together in a copy, and `stet prove` still passed. None is in the program, and README.md now says that these things are only tested.

- A person's free flicks aren't saved.
- Most of the computer's places aren't saved.
- A reload starts the saved duel afresh.
- Cancel starts a new duel.
- Moving the Strength slider flicks.
- An interrupted touch flicks.
