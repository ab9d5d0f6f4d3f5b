# The Shrinking Pencil Duel

Flick pencils across a school desk to knock your rival's off, and pay for every hard flick with length sharpened from your own. It's a game for two friends at one screen, or for one person against the computer, on any of three cluttered desks. At the end, the survivors line up by height.

## Your first flick

The game is a web page of HTML and SVG, written in Stet. You need `stet`, and Node 22.15 or later. Run this in the project's folder:

    stet run --watch

1. Open http://127.0.0.1:8080.
2. Press **New duel**, choose **A friend**, **Maths** and **Usual places**, and press **Start**. The page says "Red to flick".
3. In the notebook, which is the sheet of paper by the desk, press Red's **HB** pencil.
4. Set **Strength** to 40. The Flick button shows the price, "−4 mm".
5. Press **Flick**.

The pencil slides into the ink pot and stops. The page says "Blue to flick" and "Red HB paid 4 mm.", and the notebook says "23 flicks until the bell". Now try Blue's turn on the desk itself: press a blue pencil, pull back and let go.

## The rules

### The duel

- Each side has a 2B, an HB and a 2H, each 150 mm long, and the sides take turns to flick one. Red opens a new duel. A rematch has the same setup, and the other side opens.
- A pencil falls only when its balance point, the white dot, leaves the desk, however much overhangs.
- Pencils and clutter are solid, and push each other aside however tightly they're crowded.
- A side with no pencils loses. Otherwise the bell rings after 12 flicks each, and the side with more pencils wins. Total length settles a tie. If that's level too, or the desk is bare, it's a draw.

### The price of a flick

- A flick of strength 30 or less is free. Above that it costs whole millimeters, up to 50 for a 2B, 40 for an HB and 30 for a 2H at strength 100. A pencil pays the price that was shown for it, and length never comes back.
- The grade changes nothing but the price. A 2B pays a quarter more than an HB, rounded up. A 2H pays a quarter less, which comes off before the HB's price is rounded up, so it may be the whole number on either side. That way, five more strength above 30 always costs more, for every grade.
- A pencil is sharpened as it's flicked, and keeps its balance point. It can't go below 30 mm, so it can flick only as hard as it can pay for.

### Flicking

- Press one of your pencils, pull back and let go. The nearer its end you press, the more it spins, and the further you pull, the harder it goes. To call off a pull, bring it back to where it began, or press Escape. A resize or a loss of focus calls it off too, and a finger that slips less than ten pixels flicks nothing.
- Only a pull that begins on a pencil flicks when it's let go. If there's no room to pull, tap the pencil, drag anywhere on the bare desk to aim, and press **Flick**.
- You can also pick a pencil in the notebook and set three sliders, which works from the keyboard. Pressing the picked pencil again keeps its aim and strength, and on the desk it moves the spot that's struck.
- A marker shows that spot, which is measured before the pencil is sharpened. If the sharpened pencil can't be struck that far out, the marker moves in to the outermost spot at that end. A tag shows the price, inside the picture and clear of the dot and the marker.
- Outlines show the start of the pencil's way. They stop at the first knock, or after 240 mm, and it can still fall after that.

### Placing your own pencils

- If you choose **Place your own** in New duel, the desk begins with only its clutter, and does again in a rematch. The sides take turns to put down both 2Bs, both HBs and both 2Hs. The opener places first, and flicks first. Placing costs no length and no flick, and nobody flicks, wins or loses until all six are down.
- A place is three whole numbers, as its owner faces the rival's end. The dot is 0 to 220 mm forward and up to 210 mm across, and the tip is turned up to 180° either way.
- A pencil may overhang that zone or the desk, and may touch something, but not overlap or cross it. It counts as 11 mm wide with round ends, as it does in a knock.
- To move the pencil in hand, drag it, tap where its dot should go, turn it by its round handle, or set three sliders. A tap on a pencil that's down does nothing, and nor does a drag from the bare desk.
- Only **Put down** places it, and after that only flicks move it. The button then does nothing for half a second, however it's pressed. A press in that time isn't kept, and doesn't lengthen the wait. A mouse's double click is one press, however slow.

### The computer

The computer plays Blue. As the Daydreamer, the Classmate or the Prefect, it tries 4, 20 or 200 flicks and plays the best. They have the same prices and strength limit as yours, but it sees each one through to its end. To place a pencil, it tries as many allowed places at random, and takes the one whose dot is furthest from an edge, in under three seconds.

### Leaving and coming back

- A browser keeps one duel, which New duel and Rematch replace. Reloading or reopening the page brings it back, and remembers whether the sound is on. Two open tabs each play their own duel, and a reload finds whichever was saved last, never a mix.
- Every place and flick that was played comes back, so a flick that was sliding is found at its end. The computer thinks afresh if it's its turn, and a finished duel shows its result. The pencil in hand returns to its usual place, and the shavings and any flick that was only lined up are lost.
- In a duel that was saved before the grade set the price, the old flicks keep the *flat price* that they paid, which is an HB's. New flicks pay by grade.
- If the save can't be read, or breaks the rules, the page opens as on a first visit. If the browser won't save, the game plays on, but the older save is removed so that a reload can't take a flick back.
- Going Back to the page also finds the duel as it was last saved. A page that's behind, even if it already was when it was left, hides its duel and reloads, and plays and saves nothing while it waits. If there was no save when it was left and there's still none, a page that the browser has kept carries on with its own duel.

### The screen

- The page works in any window of at least 320 by 240 pixels, and may scroll up and down, but never sideways. The whole desk fits on the screen, with a long side of at least 200 pixels. The news above it, which says whose turn it is and what has happened, isn't cut off.
- In an upright window, or one under 568 pixels wide, the notebook is below the desk. If there's no room for both, the page scrolls to the one that's in use. As a flick is played it scrolls to the desk, and to the news too unless the window is upright.
- The result appears with its verdict in view and a lineup at least 160 pixels tall, and the rest can be scrolled to. **See the desk** puts it aside, and **Show the result** in the notebook brings it back.
- With forced colors, as in Windows' contrast themes, the chosen cards in New duel, the picked pencil and the Sound button, when it's on, are in the theme's highlight colors.
- There's no sound until something has been pressed.

## Known limits

- The page gives no warning before a duel is lost. Start replaces an unfinished one, a flick in a forgotten tab saves over a newer one, and with full storage a reload starts afresh.
- Rounding puts the cheapest flicks far from a quarter apart. At strength 31, a 2B pays 2 mm, while an HB and a 2H both pay 1.
- The computer doesn't try a free flick with a long pencil, so it can throw away a narrow lead at the bell.
- On an upright phone, the news is off the screen after a flick by the sliders, until you scroll up.
- Two presses of Enter can do something final. On a pencil in the notebook, they pick it and flick it unaimed. On Show the result, the second starts the rematch.
- A swipe to scroll that begins on a slider can move that slider.
- Stet's pages are experimental, and this one has only been tried in Chromium, with phones and forced colors emulated.

## What's proved

These hold for every input to the rules, which are in site/src/rules.

- **Prices.** The free limit, the three full prices, the quarter between grades and the rise for five more strength are as given above. A stronger flick is never cheaper, and nor is a softer lead.
- **Length.** Each side starts with one pencil of each grade, 150 mm long. A flick takes exactly its grade's price from that pencil, or the flat price if it was saved at that. It takes nothing from any other, and never leaves less than 30 mm. No pencil grows or changes its grade.
- **Turns.** A flick is accepted exactly when all six pencils are down, the last flick has ended, the duel isn't over, and the pencil is on the desk, belongs to the side to play and can pay. It brings the bell one nearer, and a refused one changes nothing. The turn passes when the flick ends, and never while a pencil is sliding.
- **The blow.** A flick strikes just the chosen pencil, once, at the point that's worked out for its marker, with a finger whose speed depends only on the strength.
- **Falling.** Only its balance point decides whether a pencil is on the desk. Sharpening doesn't move that, and a fallen pencil never comes back.
- **Placing.** A place is accepted exactly when a pencil is waiting, and isn't found to overlap the clutter or a pencil that's down. It then lies at that place, with its dot in its own zone, and the turn passes. Placing spends nothing and can't end the duel, and only a flick moves what's already on the desk.
- **The end.** A duel is over exactly when no flick is under way, and either 24 have been played or a side has no pencils. The winner has more pencils, or as many and more length. The lineup is exactly the survivors, tallest first.
- **Saves.** A save that's accepted gives a game at rest with the same setup, places and flicks. Those account exactly for the lengths, the turn and the flicks that are left.

These hold while the page stays open, for all its code, including any that's added later outside current.stet.

- A duel changes only by an allowed place, by an allowed flick at its grade's price, by sliding, or by a new one that's started from the New duel dialog or the result.
- A person and the computer can't place or flick each other's pencils.
- A person places only from the Put down button, at the place that's held. They flick only from the notebook's controls, or by a pull that began where a pencil was found within reach. Pressing the picked pencil again keeps its aim and strength.
- The computer tries exactly 4, 20 or 200 flicks or places that a person would be allowed, and plays one that it rates highest.
- The words for a price, such as "−5 mm", give just what a pencil of that grade loses.
- A new duel is saved as it starts, and a save holds the game's setup, places, flicks and count of flat prices. A browser that refuses a save is asked to remove the old one. A page that's marked as left can't change or save its duel.

The proofs are about calls that return, so none says that a flick comes to rest, that the computer gets round to playing, or that nothing panics. Those about the page assume that it behaves as Stet's experimental model says.

## What's only tested

- **The physics** is only tested: sliding, spinning, bouncing, and whether two shapes overlap. Generated flicks must end within four seconds, with nothing 0.1 mm inside anything else. A jam gets 5,000 passes to come apart, so that isn't a guarantee.
- **Which press does what** is only tested. The proofs say which part of the page can start a duel, place or flick, but not what sets it off, which pencil a press finds, or how a pull or a slider becomes a flick or a place.
- **Coming back** is only tested: that each place and flick is saved, that an honest save is accepted and puts everything where it was, and that leaving marks the page and Back catches up.
- **The computer's judgment** is only tested, as is its speed.
- **All that's shown** is only tested: the words and figures, the drawings, the desk's edge, the marker, the outlines, the layouts, the scrolling and the forced colors.

The tests run the sounds, but nobody has listened to them, and their waiting for a first press was only checked by hand. The CSS animations have no tests, except that a fall isn't played again after a reload.

## Working on it

    stet test --scripts  # needs Chromium and Python, and takes a few minutes
    stet prove
    stet release         # writes the site to site/dist

| In site/src | What it holds |
|-|-|
| rules/ | The game, with no vars or views. Begin with duel.stet. |
| current.stet, saving.stet | The game in progress, and the copy that the browser keeps. |
| play.stet | The tasks that slide the pencils and play the computer's turn. |
| press.stet, aiming.stet, placing.stet | A press on the desk, the flick that's being lined up, and the pencil in hand. |
| scrolling.stet | All of the scrolling. The layouts are in site/layouts.css. |
| art/ | The drawings of the desk, the pencils and the clutter. |
| The rest | The views, from app.stet down, with their styles beside them. The claims about the whole page are in app.stet. |

Tests are beside what they test, and share helpers.tests. The scripts in test/ drive Chromium where a page test can't.

**Put no task in current.stet.** Only that file can assign to the game, and no claim would stop a task there from putting back an earlier copy.

**A change to the physics, the prices or a desk alters people's saved duels,** since a save is played over by the rules as the page opens. old_saves.tests is there to notice. Such a change needs a new key in saving.stet, which drops them, or a way to play their flicks as they went, as the flat price has. A save counts its flicks at that price, and one with no count paid it for all of them. A release from before the grades' prices ignores the count, so serving it again would alter saves too.

The dialogs, tooltips, icons and look are Stet's own, and these parts were left out:

- extra/data_table needs an opt-out, which package.stet forbids, and the Rules' five rows of prices need no sorting or paging.
- widgets/shortcuts isn't needed for one shortcut, Escape.
- extra/gestures pans and zooms a whole picture, while a press here chooses between a pencil, its handle and the desk.
- `storage.slot` would make the duel follow other tabs, and leave an older save behind when one fails.
