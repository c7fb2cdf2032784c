# When to Open the Parasol

A one-button game on a 2D canvas. A parasol mushroom has 100 drops of water for the night, and each
drop makes either 3 mm of stalk or one spore. It rises until you press, and then its cap slowly
opens into the wind. The farthest spore to find damp soil is the next night's mushroom. After seven
nights, the journey becomes one long panorama that you can explore and save. You race a rival, which
may be a friend's journey or your own best.

It's written in Stet, whose pages are experimental. It has only been tried in Chromium.

    stet run --watch    # serves the page, and prints its address
    stet test           # needs Node 22.15 or later, and Chromium
    stet test --scripts # also runs test/, which drives the built site in Chromium
    stet prove
    stet release        # writes the site to site/dist

## Playing

Press Space, the button or the picture to open the cap. P pauses and explains, and M mutes. Against
your best, R repeats its night.

Get above the grass, and open about a second before a gust. Gusts roll in from the left, and the
map under the picture shows each one coming, along with the damp soil ahead. At dawn, a chart shows
how far every other moment would have taken you, if the window has room for it.

There's a new meadow each day, and `?meadow=12` in the address chooses one. A meadow always has the
same ground and winds, so you can try it again, or send it to a friend.

Where the brief was silent, we decided that:

- A journey ends early if no spore finds damp soil. The parent's own patch counts as damp.
- A mushroom that's never opened stops growing when its water is gone, and has no spores.
- A press in a night's first second and a half, while the mushroom sprouts, does nothing.
- After a pause, the night waits for just over half a second, and clicks and touches do nothing
  meanwhile. So a double click that closes the help doesn't open the cap.
- One click, tap or key does one thing at most. A click that's called off, by sliding off its button,
  changes nothing, not even what Space or Enter does next. Nor does a long press that gives no click.
  A button that's reached by Tab shows its ring, and takes both keys.
- The picture takes a press as it lands. However long the finger then stays down, it presses no button
  that appears under it.
- If the browser resets its graphics, the panorama shows again by itself. Save the panorama paints a
  fresh copy, and if that comes out empty, it says so and writes no file.
- The browser keeps your best finished distance in each meadow, and the journey that set it.

## The rival

Every journey races a pale line of mushrooms, which is given by the drops in each night's stalk. It
plays by your rules, in your meadow and your winds. It's the first of these that there is:

1. **The challenger,** from a link such as `?meadow=8&rival=16-40-100`, where 100 is a cap that was
   never opened. Copy a challenge writes your journey that way. Unless the link names a meadow and
   exactly one finished journey in it, its rival is ignored, and the title screen says so.
2. **Your best,** the journey that set this meadow's best. A best from before there were rivals has
   to be beaten, but can't be raced.
3. **The wild parasol,** which opens at 60 drops every night.

The rival's mushroom grows and opens on your clock, and your dawn never waits for it. Its total moves
only at dawn, when its night counts as complete, and the report then gives your lead. The water gauge
marks its drops for tonight: from dusk for your best, and otherwise once its cap has opened, or at
dawn. A line that has ended stays at its distance. The ending compares you with the rival's whole
journey, and totals that show the same are level.

- A journey's rival never changes, and comes back with it. One that was kept before there were rivals
  races the wild parasol.
- Start again and Try this meadow again keep a challenger unless that journey finished ahead of it,
  and otherwise choose afresh. Another meadow takes no challenger along.
- A link whose challenger isn't the kept journey's rival opens on the title screen. A challenger isn't
  the same rival as your best or the wild parasol, even if it has the same drops.
- A link with two `rival=` parts can't be read. Begin takes `rival=` out of the address.
- A journey of 0.00 m sets no best, and one that only equals a best doesn't replace it.
- The picture keeps the rival's earlier mushrooms, as it keeps yours. The map has only tonight's.
- The panorama's tour reaches your flag within 20 seconds, and stops there, even if the rival's is
  farther on.

## Repeat

In a race against your best, Repeat or R makes tonight's press for you. The cap opens with exactly
the mark's drops in its stalk, however slow the device is, and wherever your mushroom stands. The
night goes at its usual pace, and counts like any other.

- It's offered from dusk until the cap opens, or the stalk has had more than the mark's drops. A mark
  of 0 opens as the sprouting ends. It isn't offered for a mark of 100, once the best's line has
  ended, or against another rival.
- Once it's been used, it reads "Opening at 76" until the cap opens. It can't be taken back, but an
  ordinary press still opens sooner. It lasts for that night alone, and a reload keeps it.
- It does nothing while the game is paused. It's dimmed, and does nothing, while the night waits for
  Continue and for the half second after.
- Its place beside the main button is kept all through a race against your best, so the main button
  doesn't move or change its size as Repeat comes and goes. In a window under 896 pixels wide, that
  place is taken from the main button's width. A click on Repeat leaves Space to the game.
- If Start again changes the rival to your best, the night waits as it does after a pause, since
  Repeat appears under the second half of a double click.

## Coming back

The browser keeps the latest journey in each meadow, from Begin onward. Opening that meadow again
brings it back, at the same moment of the night, at the same dawn, or on the ending.

- Before dawn, the night stands still until you press Continue. It then waits for just over half a
  second, and no press does anything meanwhile, even a key's.
- An unfinished journey also offers Start again, until you go on. That records no best. Like Try this
  meadow again, it replaces the kept journey without asking.
- Back and Forward give what a reload would, so they never put an older journey in place of the kept
  one, or spend water before Continue. If none is kept, a page that still has its journey keeps it, and
  waits for Continue too. Switching between tabs brings nothing back.
- Another meadow leaves the journey kept, and brings back the other meadow's if there is one.
- From Begin onward the address names the meadow, so a reload after midnight still finds the journey.
  For the new day's meadow, open the page without `?meadow=`.
- Whenever Begin would replace a kept journey, even one that another tab has kept since, the title
  screen says so in place of any other notice. A press on its picture then doesn't begin, and nothing
  is lost until Begin, by the button or by Space.
- Two tabs on one meadow each play their own journey, and the last to save is kept. A tab saves as
  its night goes on and at each press, but not while it's left at a dawn or on the ending.
- A kept journey is ignored if it or its rival is damaged, or couldn't have been played, as when it
  has a Repeat that wasn't on offer.
- If the browser can't save, the game plays on, but a reload then loses the journey. It doesn't go
  back to an earlier save. Stet's own notice says that the save failed, and lies over a phone's
  button until it's dismissed. The picture still takes a press.
- If the whole browser is killed, and not just the page, it may lose the last minute's saves.

## Small windows

The smallest windows that matter are 360 by 640 upright and 667 by 375 sideways. From those sizes up,
these hold, and are only tested:

- When the new mushroom is 2 m away or less, the picture at dawn shows its flag, its parent, and the
  counts from the parent's patch to its own.
- The dawn report and the help keep each figure on one line with its unit.
- The dawn report covers neither total, and the title screen has room for its warning and Begin.
- The logbook has a row for each night that either line played, and fits on one screen with no
  sideways scrolling. Its last column has a margin. On an upright phone, its headings are turned.
- No button lies on another or on a gauge, even with Repeat and Start again both shown.
- The panorama's zoom buttons are under the picture, and cover none of it.

## The rules, and how they're checked

The proofs cover the game's rules, and not the page that plays them. Apart from the beads on the
roots, nothing about the drawing, the words or the controls is proved, and no proof rules out a crash.
The proofs about the beads and about what's offered as a best rest on Stet's experimental model of a
page.

Every time below is on the night's own clock, and it's only tested that this keeps up with a real
one. It stops while the game is paused or hidden, and gains at most a quarter of a second in a frame.
So under four frames a second, the whole night slows down.

**Water spent on the stalk is never available for spores.**

- Proved: Once the cap is open, the stalk's drops and the spores add up to exactly 100. The stalk
  never gives water back, and neither number changes after opening. Until then it drinks a drop every
  130 ms, and each adds 3 mm. Opening a rising mushroom always works, and without a press or Repeat, a
  cap opens only when the water is gone. The roots have a bead for each drop that's yet to go into the
  stalk or leave as a spore.
- Only tested: That spores leave from the stalk's height, the gauge, the stalk's painted height, and
  that a click, a touch or a key reaches the mushroom.

**Every spore is counted where it lands.**

- Proved: Each spore that's down is listed once, at the place where it lies, and no other spore is.
  Counting such a list gives the right number for each kind of ground and for each patch, and no patch
  with a spore is missed or listed twice. A night isn't over until every spore is down. At dawn, the
  journey has one spore on the ground for each drop that didn't go into a stalk.
- Only tested: That the page counts the right list and shows those counts. Tests read the counts
  painted in every frame of two nights' flights and in a seven-night panorama, as well as the dawn
  report and the logbook. Also that every spore lands on some patch, where spores are drawn, and that
  the panorama has room for them all.

**The next mushroom grows from the farthest spore on suitable ground.**

- Proved: Each mushroom after the first stands where one of its parent's spores landed, on damp soil,
  and none of them landed on damp soil farther on. A journey ends at the seventh dawn, or at the first
  with no spore on damp soil, and at no other time. Your total is the distance to the farthest spore of
  any night that has landed on damp soil, the seventh included. It starts at 0 and never falls. No spore
  is counted upwind of its mushroom, since one that landed there would be counted at its foot.
- Only tested: That a spore drifts to its landing place without a jump. That a best is saved only for
  a finished journey, for its own meadow, and only if it's longer, which is judged in millimeters. The
  flag, the figures that show the total, and that a meadow has damp soil to find, which gets scarcer.

**The nights' distances, as shown, add up to the total that's shown.**

A total is rounded to the nearest centimeter. A night's distance is the total after it less the total
before it, and so is the one that's quoted for the night's best moment.

- Proved: At any moment of any journey, the nights' distances in centimeters add up to the total in
  centimeters.
- Only tested: That the dawn report, the flag, the logbook and the captions show those figures.

**Gusts are visible before they arrive.**

- Proved: Every gust is on the list of gusts to draw for four whole seconds before it reaches the
  mushroom, even a night's first. From the mushroom onward, the wind is a plain breeze except inside
  such a gust.
- Only tested: That those gusts are drawn. Tests measure each one on a phone's map in every frame of
  one night and of a second one's growth, and find a night's first three in the grass and the sky. Also
  the forecast, and that spores fly in that same wind. Only the map gives the full four seconds.
  The picture gives about two on a laptop, and less than one on an upright phone.

**A reload changes nothing about a journey.** It never gives water back, takes back a press, or loses
or repeats a spore. "Coming back" gives the exceptions: two tabs, a failed save and a killed browser.

- Proved: A journey that's rebuilt from its presses and times is exactly what it was, with every gust
  and spore. Any other presses and times either are refused, or give a journey that has just those and
  keeps all the rules above. Only a finished journey can come back on the ending.
- Only tested: Saving and loading those presses and times, so it isn't proved that what comes back is
  your latest journey. That the page saves at each press, and in each frame before dawn. Continue,
  Start again, Back and Forward, two tabs, a browser that can't save, and that a Repeat that has been
  used comes back.

**A rival goes exactly as far as a player who made the same presses.** No link can claim more.

- Proved: A rival is a finished journey, which keeps all the rules above. The drops of any finished
  journey in that meadow make a rival with those drops, and no other drops make one. The wild parasol
  has 60 in every stalk. At each dawn, and at the end, a rival is exactly level with a player whose
  stalks have been the same. Its total starts at 0, moves only at dawn, and stays at its distance in
  the nights after its last. Its mark is tonight's drops, and is known at just the times that "The
  rival" gives. A kept rival is rebuilt as the same kind, with the same drops.
- Only tested: Its total at its seventh dawn, when your stalks have differed from its own. Reading and
  writing a link, which rival is chosen, and that the page keeps it with the journey. That its mushroom
  grows on your clock, and how that, the mark and the flags are drawn.

**A rival changes nothing of the player's.** The rules of a journey are never given the rival. Repeat
takes only the mark from it.

- Proved: Only your own total and drops are ever offered as a best.
- Only tested: That the page's water, counts and distances are what they were before there were rivals,
  and that the pale mushroom is painted behind yours.

**A repeated night is exactly the night that a well-timed press gives.**

- Proved: The mark to repeat is your best's drops for tonight. There's one just when you're racing your
  best, it opened at fewer than 100 drops tonight, your cap is shut, and your stalk hasn't passed the
  mark. Repeating neither speeds nor slows the night's clock. The cap opens as the stalk reaches the
  mark, even partway through a frame, with exactly those drops and at least one spore. The journey is
  then identical to that of a player who pressed by hand on that drop.
- Only tested: That the page repeats at that mark, only when it's asked to, and for that night alone.
  The button, its words and its place, the key, and that neither works in a pause or before Continue.

**Every lead and margin is the difference between the two totals as they're shown.**

- Proved: The lead is the difference between the two totals, each rounded to the centimeter. It's level
  just when those are equal, and whoever went farther is never behind.
- Only tested: That the dawn report and the ending give it the right totals, and put it into words.

The physics is only tested: height and gusts both carry spores farther, and over twenty meadows,
watching the wind beats each of seven fixed heights.

These are only tested too:

- **One press does one thing at most.** Tests call off a click on each control of each screen, and
  touch the picture where buttons are about to appear.
- **The title screen warns just when Begin would replace a journey.**
- **A saved panorama is never empty.** Every save also checks a pixel of the sky.

The scripts in test/ drive the built site in a whole Chromium, for its back/forward cache, long presses
and graphics resets. Their finger is emulated, their GPU is drawn in software, and they move the
frames' clock themselves.

Page tests run at four frames a second, nearly always in meadow 1 or 8. One runs each repeated night's
last six drops at sixty as well. They read a canvas's text as it's sent to be painted, and check the
ink of just one count, so they wouldn't notice if another were painted over. No test listens to the
sound.

## The code

- site/src/rules has the game and its claims, with no vars or views. Start at night.stet. A kept
  journey is only its presses and times, so the same presses in the same meadow have to go on landing
  the same spores. A change to the ground, the wind or the flights would change kept journeys too, and
  every challenge link and best that's raced.
- site/src/paint draws a journey on a canvas, and keeps no state. It writes all text through the
  `Lettering` port, so that tests can read it.
- site/src/game.stet holds the journey that's being played, and its rival. The files beside it are the
  views, the words, the sound and what's saved.

The page uses Stet's look, icons, data table, zoomable frame, dialog, toasts, tooltips and shortcuts.
The map and the chart are hand-written SVG, since this copy of Stet has no part for charts.
