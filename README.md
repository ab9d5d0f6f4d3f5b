# The Shrinking Pencil Duel

Flick pencils across a school desk to knock your rival's off, and pay for every hard flick with length sharpened from your own. It's for two friends at one screen, or one against the computer, on any of three cluttered desks. At the end, the survivors line up by height.

The page is HTML and SVG, written in Stet. Stet's pages are experimental, and this one has only been tried in Chromium.

    stet run --watch    # serves it, and needs Node 22.15 or later
    stet test --scripts # some of the tests need Chromium, and the scripts need Python
    stet prove
    stet release        # writes the site to site/dist

## How to play

Press one of your pencils, pull back and let go. The nearer its end you press, the more it spins, and the further you pull, the harder it goes. Outlines show the start of its way, and a tag shows the price, clear of the pencil's dot and the marker. To call off a pull, bring it back to where it began, or press Escape. If there's no room to pull, tap the pencil, drag anywhere on the bare desk to aim, and press **Flick**. Only a pull that begins on a pencil flicks when it's let go.

You can also pick a pencil in the notebook and set three sliders, which works from the keyboard. Pressing the picked pencil again keeps its aim and strength, and on the desk it moves the spot. **New duel** chooses the opponent, the desk, and **Usual places** or **Place your own**.

To place a pencil, drag it, tap the desk where its dot should go, turn it by its round handle, or set three sliders. Then press **Put down**. Nothing else places it, not even Enter on a slider. For half a second after it has placed a pencil, Put down does nothing, by finger, mouse or keyboard. A press in that time isn't kept, and doesn't lengthen the wait. A mouse's double click counts as one press, however slow. A tap on a pencil that's down does nothing, and nor does a drag from the bare desk.

At the end, **See the desk** puts the result aside, and **Show the result** in the notebook brings it back.

The page works in **any window that's at least 320 pixels wide and 240 tall.** It may scroll up and down, but never sideways. The desk's long side is at least 200 pixels, the whole desk fits on the screen, and the headline and the news aren't cut off. In a window under 568 pixels wide, or an upright one, the notebook is below the desk. If there's no room to see both, the page scrolls to the one that's in use, and to the desk as a flick is played, with the news unless the window is upright. The result appears with its verdict in view and a lineup at least 160 pixels tall, and the rest of it can be scrolled to.

With forced colors, as in Windows' contrast themes, the chosen cards in New duel, the picked pencil and the Sound button, when it's on, are in the theme's highlight colors.

## The rules

- Each side has three pencils of 150 mm, and the sides take turns to flick one.
- With Place your own, the desk begins with only its clutter, and the sides take turns to put down both 2Bs, both HBs and both 2Hs. The opener places first, and flicks first. Nobody flicks, wins or loses until all six are down, and placing costs no length and no flick. A rematch keeps the choice, and places afresh.
- A place is three whole numbers, as its owner faces the rival's end. The dot is 0 to 220 mm forward and up to 210 mm across, and the tip is turned up to 180° either way. A pencil may overhang the zone or the desk, and may touch something, but not overlap or cross it. For that it has the shape that it has in a knock: 11 mm wide, with round ends.
- Once a pencil is down, only flicks move it.
- The computer tries 4, 20 or 200 allowed places for each pencil, at random, and takes the one whose dot is furthest from an edge. That takes it under three seconds.
- A flick of strength 30 or less is free. Above that it costs whole millimeters, up to 50 mm for a 2B, 40 for an HB and 30 for a 2H at strength 100. Length never comes back.
- A 2B pays a quarter more than an HB, and a 2H a quarter less. Where that isn't a whole number, a 2B's price is rounded up. A 2H's quarter comes off before the HB's price is rounded up, so it may be the whole number on either side. That way, five more strength above 30 always costs more, for every grade.
- The grade changes nothing but the price, and the price that's shown before a flick is what that pencil pays.
- A pencil is sharpened as it's flicked, and keeps its balance point. It can't go below 30 mm, so it can flick only as hard as it can pay for.
- A pencil is struck at its marker. The spot is measured on the pencil before it's sharpened, and if that's further out than the sharpened pencil can be struck, the marker moves in to the outermost spot at that end.
- The outlines stop at the first knock, or after 240 mm, and a pencil can still fall after that.
- A pencil falls only when its balance point leaves the desk, however much overhangs.
- Pencils and clutter are solid, and push each other aside however tightly they're crowded.
- The computer tries 4, 20 or 200 flicks, by its level, and plays the best. They have the same costs and strength limit as yours. Unlike you, it sees each trial through to its end.
- A side with no pencils loses. Otherwise the bell rings after 12 flicks each, and the side with more pencils wins. Total length settles a tie, and if that's level too, or the desk is bare, it's a draw.

## Leaving and coming back

A reload, or opening the page again in the same browser, brings back the duel, and whether the sound is on.

- A flick counts once it's played, so one that was sliding is found at its end. The computer thinks afresh if it's its turn, and a finished duel shows its result.
- Every pencil that's been put down comes back, and whose turn it is. The one in hand returns to its usual place.
- A duel that was saved before the grade set the price comes back just as it was left. Its flicks keep the price that they paid, which was an HB's, and those that are played from then on pay by grade.
- New duel and Rematch replace the saved duel. A flick that was only lined up is lost, and so are the shavings.
- If what's saved can't be read, or breaks the rules, as by a forbidden place or a flick before all six are down, the page opens as on a first visit. If the browser won't save, the game still plays, but the older save is removed, so that a reload starts afresh and can't take a flick back.
- Going Back to the page also finds the duel as it was last saved, whoever's turn it was, and even if that page was already behind when it was left. A page that's behind hides its duel and reloads, and plays and saves nothing while it waits. If there was no save when it was left and there's still none, as when the browser won't save, a page that the browser has kept carries on with its own duel.
- There's no sound until something has been pressed.
- **A browser keeps one duel.** Two open tabs each play their own, and a reload of either brings back whichever was saved last, never a mix.

What's saved is the setup, the places and the flicks, which are played over by the rules as the page opens. So a change to the physics, the prices or a desk would alter people's saved duels. It should come with a new key in site/src/saving.stet, which drops them, or with a way to play their flicks as they went. The grades' prices have that: a save notes how many of its flicks paid the *flat price*, an HB's, and one without that note paid it for all of them. Some tests hold saved duels, to notice such a change. A page from before the grades' prices ignores the note, and would play every flick over at the flat price.

## What's proved

These hold for every input to the code in site/src/rules.

- **Placing.** A place is accepted exactly when a pencil is waiting and isn't found to overlap any clutter or any pencil that's down. That pencil is then down at that place, with its dot in its own zone, and the turn passes. Nothing else on the desk moves, and a refused place changes nothing. Whether two given shapes overlap is only tested.
- **Until all six are down,** each pencil is 150 mm long, all 24 flicks are left, no flick is accepted and the duel isn't over. The opener places first, and flicks first.
- **Once a pencil is down, only flicks move it.** Between flicks, nothing changes such a pencil or the clutter.
- **Cost.** A flick is free exactly when its strength is 30 or less, and full strength costs a 2B 50 mm, an HB 40 and a 2H 30. For each grade, a stronger flick is never cheaper, and above 30, five more strength always costs more.
- **Grades.** At the same strength, a 2B never pays less than an HB, nor an HB less than a 2H. A 2B pays a quarter more than an HB, rounded up, and a 2H a quarter less, rounded one way or the other. Each side has one of each, and a pencil keeps its grade.
- **Length.** Each side starts with three pencils of 150 mm. A flick takes exactly its grade's price from the pencil that's flicked, and nothing from any other. A flick that was saved before the grades had prices takes an HB's price instead. Sliding changes no length. Lengths are whole numbers, and no flick leaves one under 30 mm. No pencil ever gets longer.
- **Strength.** A flick strikes just the chosen pencil, once, at the point that's worked out for its marker, with a finger whose speed depends only on the strength that's paid for. That's the same for both sides.
- **Turns.** A flick is accepted exactly when all six pencils are down, the last flick has ended, the duel isn't over, and the pencil is on the desk, belongs to the side to play and can pay. A refused flick changes nothing, and an accepted one brings the bell one nearer. The turn passes when a flick ends, and never while a pencil is sliding.
- **Falling.** Whether a pencil is on the desk depends on its balance point alone. Sharpening moves no balance point, and a fallen pencil never comes back.
- **The computer.** Each of its trials is a flick that a player would be allowed. Whenever there's a flick to play, each try gives a trial, and it chooses one with the highest score. For a place, it tries exactly 4, 20 or 200 that a player would be allowed, and chooses one that it rates safest.
- **The end.** A duel is over exactly when no flick is under way, and either 24 have been played or a side has no pencils. The lineup is exactly the pencils on the desk, tallest first. The winner is the side with more of them, or else with more length, and is never a side that has none.
- **Playing over.** The places and flicks that a game has noted account exactly for how many pencils are down, their lengths, whose turn it is and the flicks that are left. If a save is accepted, it gives a game at rest, with the same setup, places and flicks, and the same number of those at the flat price.

These hold while the page stays open, for all its code, including any that's added later outside current.stet.

- **A duel changes only by an allowed place, by an allowed flick, by its sliding, or by starting a new one.** So length never comes back. Only the New duel dialog and the result card can start one.
- **Each new duel, each place and each flick is saved as it's played.** That's proved for a new duel, but only tested for places and flicks. It's also proved that nothing else calls `save`, that a save holds the game's setup, places, flicks and count of flat prices, and that a browser that refuses a save is asked to remove the old one.
- **A page that's marked as away can't change or save its duel,** by a place, a flick, a slide or a new one. It's only tested that leaving marks it, that Back clears the mark exactly when the page has the latest duel, and that an unmarked page plays on.
- **Each new flick pays by its grade.** Nothing but playing over a save uses the flat price, not even the outlines or the computer's trials.
- **A flick by hand is refused for the computer's pencils,** and the computer's flick for a person's. The game accepts any other flick that the rules allow, and plays the one that it's given. That a pull or the sliders give it the right one is only tested.
- **Neither a person nor the computer can place the other's pencils.** A person places only from the Put down button, and at the place that's held. The computer places only at its choice from the places that it has tried.
- **A person flicks only from the notebook's controls, or by a pull** that began where a pencil was found within reach. Finding that pencil is only tested.
- **The computer flicks only by its choice from exactly 4, 20 or 200 trials,** by its level, of the duel as it stood when it began to think.

It's also proved that pressing the picked pencil again keeps its aim and strength, and in the notebook its spot too. So is that the words for a price, such as "−5 mm", give just what a pencil of that grade loses by the flick. That the tag and the Flick button ask for the picked pencil's price is only tested, as are the notebook's figures, the news and the Rules.

### Where the proofs stop

- **Reloading is only tested.** No proof says that the page opens with the saved duel, that an honest save is accepted, or that everything is back where it was. With two tabs open, a reload can bring back the other tab's duel, and with it length or a pencil that this one had lost.
- **Which press does what is only tested.** The proofs say which part of the page can start a duel, place or flick, but not what sets it off. So they don't say that Cancel starts nothing, that moving a slider flicks nothing, or that a pull flicks only when it's let go.
- The game's var is in site/src/current.stet, and no other file can assign to it. Each of that file's six functions is proved to play fair, and package.stet refuses a call to any other. A task in that file can't make a new game either, but no claim stops it from putting back an earlier copy or the saved duel. So put none there. current.tests catches one that's set off by hiding the tab, losing the focus, resizing or waiting.
- The proofs about the page assume that vars and tasks behave as Stet's experimental model says.
- They're about calls that return. None says that a flick comes to rest, that the computer finds its places or gets round to playing, or that nothing panics.
- None says where in its zone a place's numbers put a pencil, how a spot and a heading become a point and a direction, what the finger's blow does to a pencil, where a pencil slides to, how a trial or a place is scored, or what's drawn.

## What's only tested

- **The physics:** sliding, spinning and bouncing, that a stub is smaller and is shoved further, and that pencils of the same length go alike whatever their grade. Generated flicks, from the opening, from heaps of pencils and of a pencil that's wedged at both ends, have to end within four seconds, with nothing as much as 0.1 mm inside anything else after any tick. The code gives a jam 5,000 passes to come apart and then carries on, so that isn't a guarantee.
- **Overlaps.** Crossing, lying on top and just touching are tried by hand, and generated places are compared with a second way of measuring. A billionth of a millimeter counts as touching, to allow for rounding.
- **Placing on the page:** the order of the grades, the sliders, drags, taps and the handle, which stays in the picture, what's named as in the way, and the half second after Put down, with presses drawn at random. test/double_click.py tries a slow double click.
- **The computer's places:** that they vary, take under three seconds, and are further from an edge at a higher level.
- **The computer's judgment,** that it uses its full strength, that its real flick turns out as its trial did, and that a new duel drops what it was thinking.
- **The starting desks and the aiming outlines.**
- **The marker:** that it's at the chosen spot, or the outermost one, and is drawn within 0.05 mm of the blow.
- **Reloading:** while placing, from a save that's older than placing, from one at the flat price that's then played on, while a flick slides, while the computer thinks, after the end, with a damaged save, with full storage and in two tabs.
- **Going Back:** at each point of the computer's turn, from a page that's already behind, and with full storage. test/back_button.py tries Chromium's real Back, with a slow server and a reload that's stopped too.
- **The edge that's drawn.** On a wide screen and on a phone, a pencil falls within a millimeter of where its dot crosses each of the four edges.
- **The rest of the page:** the mouse, touch and keyboard, interrupted pulls, and the figures, sentences and drawings that it shows. A finger that slips less than ten pixels flicks nothing.
- **What's in view.** The price tag stays in the picture, and clear of the dot and the marker. On screens of four shapes, picking a pencil in the notebook shows the desk and the sliders together, and the result is scrolled to. Where there's room, a drag from the bare desk leaves the desk and Flick in view, and moving the pencil in hand leaves the desk and Put down in view. With the result put aside, the whole desk shows. The Rules' prices fit a phone without scrolling sideways.
- **Small windows.** test/windows.py tries 72 sizes from 320 by 240 up, by touch and by mouse, for the size of the desk and the lineup, the news, and that each control can be reached. It has only the fonts of the machine that runs it, including a wide pair.
- **High contrast.** test/high_contrast.py reads the pixels of each control that's on or off, in Chromium's light and dark forced colors. Nobody has tried it on Windows itself.

The tests run the sounds, but nobody has listened to them. Their waiting for a first press was only checked by hand. The CSS animations have no tests, except that a fall isn't played again after a reload.

## The code

| In site/src | |
|-|-|
| rules/ | The game, with no vars or views. Begin with duel.stet. |
| current.stet, play.stet, placing.stet, aiming.stet | The state: the game in progress, the tasks that move it on, the pencil in hand, and the flick that's being lined up. |
| saving.stet | The duel that the browser keeps. |
| art/ | The drawings of the desk, the pencils and the clutter. |
| The rest | The views, from app.stet down, with their styles beside them. The claims about the whole page are in app.stet. |

The dialogs and tooltips are Stet's widgets, and the page uses Stet's icons and look. It leaves out extra/data_table, whose table needs an opt-out even with cells of our own. package.stet forbids opt-outs, and the Rules' five rows of prices need no sorting or paging, so they're a plain table. It leaves out widgets/shortcuts, since its one shortcut is Escape, and its other keys are those of the browser's own buttons and sliders. It leaves out extra/gestures, which pans and zooms a whole picture, while a press here has to choose between a pencil, its handle and the desk. The duel isn't in a `storage.slot`, which would follow other tabs, and leave an older save behind when one fails.
