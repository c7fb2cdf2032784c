# When to Open the Parasol

A one-button game on a 2D canvas. A parasol mushroom has 100 drops of water for the night, and each
drop makes either 3 mm of stalk or one spore. It rises until you press, and then its cap slowly
opens into the wind. The farthest spore to find damp soil is the next night's mushroom. After seven
nights, the journey becomes one long panorama that you can explore and save.

It's written in Stet, whose pages are experimental. It has only been tried in Chromium.

    stet run --watch    # serves the page, and prints its address
    stet test           # needs Node 22.15 or later, and Chromium
    stet prove
    stet release        # writes the site to site/dist

## Playing

Press Space, the button or the picture to open the cap. P pauses and explains, and M mutes.

Get above the grass, and open about a second before a gust. Gusts roll in from the left, and the
map under the picture shows each one coming, along with the damp soil ahead. At dawn, a chart shows
how far every other moment would have taken you.

There's a new meadow each day, and `?meadow=12` in the address chooses one. A meadow always has the
same ground and winds, so you can try it again, or send it to a friend.

Where the brief was silent, we decided that:

- A journey ends early if no spore finds damp soil. The parent's own patch counts as damp.
- A mushroom that's never opened stops growing when its water is gone, and has no spores.
- A press in a night's first second and a half, while the mushroom sprouts, does nothing.
- The browser keeps your best finished distance in each meadow. A reload loses a journey in progress.

## The rules, and how they're checked

| Rule | Proved | Only tested |
|-|-|-|
| Water spent on the stalk is never available for spores | Once the cap is open, the stalk's drops and the spores add up to exactly 100. The stalk never gives water back, and neither number changes after opening. A press on a rising mushroom always opens it. | The pace of growth, and the height for each drop. |
| Every spore is counted where it lands | Each kind of ground's count is the number of landing places on it, and the counts add up to all of them. A night isn't over until every spore is down. | That a spore's drawn flight ends where it's counted, the count under each patch, and the journey's totals. |
| The next mushroom grows from the farthest spore on suitable ground | Each mushroom after the first stands where one of its parent's spores landed, on damp soil, and none of them landed on damp soil farther on. No spore lands upwind. A journey doesn't end early if any spore found damp soil. | That a meadow has damp soil to find, and that it gets scarcer. |
| Gusts are visible before they arrive | A gust is in the list to be drawn for four whole seconds of the same night before it blows on the mushroom, or anywhere downwind. If that list is empty, the wind there stays a plain breeze for four seconds. | That the map and the grass draw that list. On a narrow screen, only the map gives the full four seconds. |

The proofs are about calls that return, and don't rule out a panic. Nothing about the drawing, the
words or the controls is proved. Page tests play whole journeys, and read back the figures, the map,
the chart and sample pixels of both canvases. The physics is only tested: height and gusts both carry
spores farther, and over twenty meadows, watching the wind beats each of seven fixed heights. No test
listens to the sound, or reads the text that's painted on a canvas.

## The code

- site/src/rules has the game and its claims, with no vars or views. Start at night.stet.
- site/src/paint draws a journey on a canvas, and keeps no state.
- site/src/game.stet holds the journey that's being played. The files beside it are the views, the
  words, the sound and what's saved.

The page uses Stet's look, icons, data table, zoomable frame, dialog, toasts, tooltips and shortcuts.
The map and the chart are hand-written SVG, since this copy of Stet has no part for charts.
