# The Shrinking Pencil Duel

Flick pencils across a school desk to knock your rival's off, and pay for every hard flick with length sharpened from your own. It's for two friends at one screen, or one against the computer, on any of three cluttered desks. At the end, the survivors line up by height.

The page is HTML and SVG, written in Stet. Stet's pages are experimental, and this one has only been tried in Chromium.

    stet run --watch    # serves it, and needs Node 22.15 or later
    stet test           # some of the page tests need Chromium
    stet prove
    stet release        # writes the site to site/dist

## How to play

Press one of your pencils, pull back and let go. The nearer its end you press, the more it spins, and the further you pull, the harder it goes. Outlines show the start of its way, and a tag shows the price. To call off a pull, bring it back to where it began, or press Escape. If there's no room to pull, tap the pencil, and then pull from anywhere on the desk.

You can also pick a pencil in the notebook and set three sliders, which works from the keyboard. **New duel** chooses the opponent and the desk. A reload starts afresh, and remembers only whether the sound is on.

## The rules

- Each side has three pencils of 150 mm, and the sides take turns to flick one.
- A flick of strength 30 or less is free. Above that it costs whole millimeters, up to 40 mm at strength 100. Length never comes back.
- A pencil is sharpened as it's flicked, and keeps its balance point. It can't go below 30 mm, so it can flick only as hard as it can pay for.
- A pencil falls only when its balance point leaves the desk, however much overhangs.
- The computer tries 4, 20 or 200 flicks, by its level, and plays the best. They have the same costs and strength limit as yours. Unlike you, it sees each trial through to its end.
- A side with no pencils loses. Otherwise the bell rings after 12 flicks each, and the side with more pencils wins. Total length settles a tie, and if that's level too, or the desk is bare, it's a draw.

The figures, the bell and the tie-break aren't in SPEC.md, and were chosen here. Without a bell, two stubs could dodge each other for ever.

## What's proved

These hold for every input to the code in site/src/rules.

- **Cost.** A flick is free exactly when its strength is 30 or less. A harder one is never cheaper, and above 30, five more strength always costs more.
- **Length.** A flick takes exactly its cost from the pencil that's flicked, and nothing from any other. Sliding changes no length. Lengths are whole numbers, and no flick leaves one under 30 mm.
- **Turns.** A flick is accepted exactly when the last one has ended, the duel isn't over, and the pencil is on the desk, belongs to the side to play and can pay. A refused flick changes nothing, and an accepted one brings the bell one nearer.
- **Falling.** Whether a pencil is on the desk depends on its balance point alone. Sharpening moves no balance point, and a fallen pencil never comes back.
- **The computer.** Each of its trials is a flick that a player would be allowed. Whenever there's a turn to play, each try gives a trial, and it chooses one with the highest score.
- **The end.** The lineup is exactly the pencils on the desk, tallest first. The winner is the side with more of them, or else with more length.

## What's only tested

- **The physics:** sliding, spinning and bouncing, that a stub is smaller and is shoved further, that pencils don't pass through each other, and that a flick comes to rest.
- **The computer's judgment,** and that its real flick turns out as its trial did.
- **The starting desks and the aiming outlines.**
- **The page:** the mouse, touch and keyboard, interrupted pulls, that nobody can play the computer's turn, and the figures, sentences and drawings that it shows.

The tests run the sounds, but nobody has listened to them. The CSS animations have no tests.

## The code

| In site/src | |
|-|-|
| rules/ | The game, with no vars or views. Begin with duel.stet. |
| play.stet, aiming.stet | The state: the duel in progress, and the flick that's being lined up. |
| art/ | The drawings of the desk, the pencils and the clutter. |
| The rest | The views, from app.stet down, with their styles beside them. |

The dialogs are Stet's widgets/dialog, and the page uses Stet's icons and look. It leaves out widgets/shortcuts, since its one shortcut is Escape, and its other keys are those of the browser's own buttons and sliders.
