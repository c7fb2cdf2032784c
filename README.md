# When to Open the Parasol

This is a one-button game for a web browser, in which you send a line of mushrooms as far across a
meadow as you can. A parasol mushroom has 100 drops of water for the night, and each drop makes
either 3 mm of stalk or one spore. It rises until you press, and then its cap slowly opens into the
wind. The farthest spore to find damp soil is the next night's mushroom. After seven nights, the
journey becomes one long panorama that you can explore and save.

## Running it

The game is written in Stet. With Stet and Node 22.15 or later, run this in the project's folder:

    stet run --watch

Then open <http://127.0.0.1:8080/?meadow=8&rival=16-40-100>. The title screen says "Your rival: The
challenger, 4.79 m". That rival opened at 16 drops on the first night, at 40 on the second, and never
on the third. Press Begin, and press again when the gauge reads "Stalk 16 drops". At dawn you'll have
gone 4.03 m, and the report will say "Level".

## Playing

Press Space, the button or the picture to open the cap. P pauses and explains, and M mutes. When
you're racing your own best, R repeats its night.

Get above the grass, and open about a second before a gust. Gusts roll in from the left, and the
map under the picture shows each one coming, along with the damp soil ahead. At dawn, a chart shows
how far every other moment would have taken you, if the window has room for it.

There's a new meadow each day, and `?meadow=12` in the address chooses one. A meadow always has the
same ground and winds, so you can try it again, or send it to a friend.

## The rules

### The journey

- A journey ends at its seventh dawn, or earlier if no spore finds damp soil. The parent's own patch
  counts as damp.
- A mushroom that's never opened stops growing when its water is gone, and has no spores.
- A total is shown to the nearest centimeter. A night's distance is the total after it less the total
  before it, and so is the one that's quoted for the night's best moment.
- The browser keeps your best finished distance in each meadow, and the journey that set it. Only a
  longer one, judged in millimeters, replaces it. A journey of 0.00 m sets no best.
- The panorama's tour reaches your flag within 20 seconds, and stops there, even if the rival's is
  farther on. If you've asked for reduced motion, there's no tour.
- If the browser resets its graphics, the panorama shows again by itself. Save the panorama paints a
  fresh copy, and if that comes out empty, it says so and writes no file.

### Presses

- One click, tap or key does one thing at most. The picture takes a press as it lands, and however
  long the finger then stays down, it presses no button that appears under it.
- A click that's called off, by sliding off its button, changes nothing, not even what Space or Enter
  does next. Nor does a long press that gives no click.
- A button that's reached by Tab shows its ring, and takes both Space and Enter. Using Repeat, Start
  again, Mute or the help gives those keys back to the game.
- The cap can't be opened in a night's first second and a half, while the mushroom sprouts.
- Repeat does nothing in a pause. It's dimmed, and does nothing, while the night waits for Continue
  and in the wait that follows.
- While the title screen warns of a kept journey, a press on its picture doesn't begin. The Begin
  button and Space still do.

Three waits, each of just over half a second, keep the second half of a double press from acting:

| The wait comes after | It blocks | The night |
|-|-|-|
| Continue | every press and Repeat, even by key | stands still |
| a pause, Start again if that changes the rival to your best, or Another meadow if that brings back a night or a dawn | clicks and touches, but not keys | stands still |
| the ending appears | the ending's four choices | is over |

### The rival

Every journey races a pale line of mushrooms, which is given by the drops in each night's stalk. It
plays by your rules, in your meadow and your winds. It's the first of these that there is:

1. **The challenger** comes from a link such as the one above, where 100 is a cap that was never
   opened. Copy a challenge writes your journey that way. Unless the link names a meadow, and has one
   `rival=` part with exactly one finished journey, its rival is ignored, and the title screen says so.
2. **Your best** is the journey that set this meadow's best. A best from before there were rivals has
   to be beaten, but can't be raced.
3. **The wild parasol** opens at 60 drops every night.

The rival's mushroom grows and opens on your clock, and your dawn never waits for it. Its total moves
only at dawn, when its night counts as complete, and the report then gives your lead. A line that has
ended stays at its distance. The ending compares you with the rival's whole journey, and totals that
show the same are level.

- The water gauge marks the rival's drops for tonight: from dusk for your best, and otherwise once its
  cap has opened, or at dawn.
- The picture keeps the rival's earlier mushrooms, as it keeps yours. The map has only tonight's.
- A journey's rival never changes. Start again and Try this meadow again keep a challenger unless that
  journey finished ahead of it, and otherwise choose afresh. Another meadow takes no challenger along.

### Repeat

In a race against your best, Repeat makes tonight's press for you. The cap opens with exactly the
mark's drops in its stalk, however slow the device is, and wherever your mushroom stands. The night
goes at its usual pace, and counts like any other.

- It's offered from dusk until the cap opens, or the stalk has had more than the mark's drops. A mark
  of 0 opens as the sprouting ends. It isn't offered for a mark of 100, or once the best's line has
  ended.
- Once it's been used, it reads "Opening at 76" until the cap opens. It can't be taken back, but an
  ordinary press still opens sooner. It lasts for that night alone.
- Its place is kept all through the race, so the main button doesn't move or change its size as Repeat
  comes and goes. In a window under 896 pixels wide, that place is taken from the main button's width.

### Coming back

From Begin onward, the browser keeps the latest journey in each meadow, with its rival and any Repeat
that's been used. Opening that meadow again, even by Another meadow, brings the journey back at the
same moment of the night, at the same dawn, or on the ending. Leaving a meadow loses nothing.

- Before dawn, the night stands still until you press Continue.
- An unfinished journey also offers Start again, until you go on. That records no best. Like Try this
  meadow again, it replaces the kept journey without asking.
- Back and Forward give what a reload would. If no journey is kept, a page that still has its own keeps
  it, and waits for Continue too. Switching between tabs brings nothing back.
- From Begin onward, the address names the meadow and has no `rival=`, so a reload after midnight still
  finds the journey. For the new day's meadow, open the page without `?meadow=`.
- A link whose challenger isn't the kept journey's rival opens on the title screen. A challenger isn't
  the same rival as your best or the wild parasol, even if it has the same drops.
- Whenever Begin would replace a kept journey, even one that another tab has kept since, the title
  screen says so in place of any other notice. Nothing is lost until Begin.
- Two tabs on one meadow each play their own journey, and the last to save is kept. A tab saves as
  its night goes on and at each press, but not while it's left at a dawn or on the ending.
- A kept journey is ignored if it or its rival is damaged, or couldn't have been played, as when it
  has a Repeat that wasn't on offer. One from before there were rivals races the wild parasol.

### Small windows

These hold from 360 by 640 upright, and from 667 by 375 sideways:

- When the new mushroom is 2 m away or less, the picture at dawn shows its flag, its parent, and the
  counts from the parent's patch to its own.
- The dawn report and the help keep each figure on one line with its unit.
- The dawn report covers neither total, and the title screen has room for its warning and Begin.
- The logbook has a row for each night that either line played, and fits on one screen with no
  sideways scrolling. Its last column has a margin. On an upright phone, its headings are turned.
- No button lies on another or on a gauge, even with Repeat and Start again both shown. The panorama's
  zoom buttons are under the picture, and cover none of it.

## Limits

- Stet's pages are experimental, and the game has only been tried in Chromium.
- "Small windows" holds only at the browser's usual text size.
- R, P and M need a Latin keyboard layout.
- An unreadable challenge gives no notice if the meadow has a kept journey.
- A double tap on the title screen's picture is two presses, so the second can use Repeat.
- The night's clock stops while the game is paused or hidden, and gains at most a quarter of a second
  in a frame. So under four frames a second, the whole night slows down.
- Only the map shows a gust for the full four seconds. The picture gives about two on a laptop, and
  less than one on an upright phone.
- If the browser can't save, the game plays on, but a reload then loses the journey, and doesn't go
  back to an earlier save. On a phone, the notice of the failed save covers the main button and Repeat
  until it's dismissed. The picture still takes a press.
- If the whole browser is killed, and not just the page, it may lose the last minute's saves.

## What's proved, and what's only tested

The proofs cover the game's rules, and not the page that plays them. Apart from the beads on the
roots, nothing about the drawing, the words or the controls is proved, and no proof rules out a crash.
The proofs about the beads and about what's offered as a best rest on Stet's experimental model of a
page. Every time below is on the night's own clock, and it's only tested that this keeps up with a
real one.

**Water spent on the stalk is never available for spores.**

- Proved: Once the cap is open, the stalk's drops and the spores add up to exactly 100. The stalk
  never gives water back, and neither number changes after opening. Until then it drinks a drop every
  130 ms, and each adds 3 mm. Opening a rising mushroom always works, and without a press or Repeat, a
  cap opens only when the water is gone. The roots have a bead for each drop that's yet to go into the
  stalk or leave as a spore.
- Only tested: That spores leave from the stalk's height, the gauge, and the stalk's painted height.

**Every spore is counted where it lands.**

- Proved: Each spore that's down is listed once, at the place where it lies, and no other spore is.
  Counting such a list gives the right number for each kind of ground and for each patch, and no patch
  with a spore is missed or listed twice. A night isn't over until every spore is down. At dawn, the
  journey has one spore on the ground for each drop that didn't go into a stalk.
- Only tested: That the page counts the right list and shows those counts, that every spore lands on
  some patch, where spores are drawn, and that the panorama has room for them all.

**The next mushroom grows from the farthest spore on suitable ground.**

- Proved: Each mushroom after the first stands where one of its parent's spores landed, on damp soil,
  and none of them landed on damp soil farther on. A journey ends at the seventh dawn, or at the first
  with no spore on damp soil, and at no other time. Your total is the distance to the farthest spore of
  any night that has landed on damp soil, the seventh included. It starts at 0 and never falls. No spore
  is counted upwind of its mushroom, since one that landed there would be counted at its foot.
- Only tested: That a spore drifts to its landing place without a jump, the flag, and that a meadow has
  damp soil to find, which gets scarcer.

**Gusts are visible before they arrive.**

- Proved: Every gust is on the list of gusts to draw for four whole seconds before it reaches the
  mushroom, even a night's first. From the mushroom onward, the wind is a plain breeze except inside
  such a gust.
- Only tested: That those gusts are drawn on the map and in the picture, the forecast, and that spores
  fly in that same wind.

**The distances that are shown agree with each other.**

- Proved: At any moment of any journey, the nights' distances in centimeters add up to the total in
  centimeters. A lead is the difference between the two totals, each rounded to the centimeter. It's
  level just when those are equal, and whoever went farther is never behind.
- Only tested: That the page works from the right totals, and shows those figures.

**A reload changes nothing about a journey,** except with two tabs, a failed save or a killed browser.

- Proved: A journey that's rebuilt from its presses and times is exactly what it was, with every gust
  and spore. Any other presses and times either are refused, or give a journey that has just those and
  keeps all the rules above. Only a finished journey can come back on the ending.
- Only tested: Saving and loading those presses and times, so it isn't proved that what comes back is
  your latest journey. The rest of "Coming back" is only tested too.

**A rival goes exactly as far as a player who made the same presses.** No link can claim more.

- Proved: A rival is a finished journey, which keeps all the rules above. The drops of any finished
  journey in that meadow make a rival with those drops, and no other drops make one. The wild parasol
  has 60 in every stalk. At each dawn, and at the end, a rival is exactly level with a player whose
  stalks have been the same. Its total starts at 0, moves only at dawn, and stays at its distance in
  the nights after its last. Its mark is tonight's drops, and is known at just the times that "The
  rival" gives. A kept rival is rebuilt as the same kind, with the same drops.
- Only tested: Its total at its seventh dawn, when your stalks have differed from its own. Reading and
  writing a link, which rival is chosen, that its mushroom grows on your clock, and how it's drawn.

**A rival changes nothing of the player's.** The rules of a journey are never given the rival, and
Repeat takes only the mark from it.

- Proved: Only your own total and drops are ever offered as a best.
- Only tested: When and where a best is saved, that the page's water, counts and distances are the same
  with a rival, and that the pale mushroom is painted behind yours.

**A repeated night is exactly the night that a well-timed press gives.**

- Proved: The mark to repeat is your best's drops for tonight. There's one just when you're racing your
  best, it opened at fewer than 100 drops tonight, your cap is shut, and your stalk hasn't passed the
  mark. Repeating neither speeds nor slows the night's clock. The cap opens as the stalk reaches the
  mark, even partway through a frame, with exactly those drops and at least one spore. The journey is
  then identical to that of a player who pressed by hand on that drop.
- Only tested: That the page repeats at that mark, only when it's asked to, and for that night alone,
  and the button and its key.

Everything under "Presses" and "Small windows" is only tested, and so is the panorama, though every
save also checks a pixel of its sky. So is the physics: height and gusts both carry spores farther, and
over twenty meadows, watching the wind beats each of seven fixed heights.

Page tests run at four frames a second, nearly always in meadow 1 or 8, and one tries Repeat at sixty.
They read a canvas's text as it's sent to be painted, and check the ink of just one count, so they
wouldn't notice if another were painted over. No test listens to the sound. The scripts in test/ drive
the built site in a whole Chromium, for Back and Forward, long presses, graphics resets and a refusal
to copy. Their finger is emulated, their GPU is drawn in software, and they move the frames' clock.

## The code

    stet test           # needs Chromium
    stet test --scripts # also runs test/
    stet prove
    stet release        # writes the site to site/dist

- site/src/rules has the game and its claims, with no vars or views. Start at night.stet. Kept journeys,
  challenge links and bests hold only presses and times, so a change to the ground, the wind or the
  flights would change them all.
- site/src/paint draws a journey on a canvas, and keeps no state. It writes all text through the
  `Lettering` port, so that tests can read it.
- site/src/game.stet holds the journey that's being played. Beside it, waits.stet has the three waits,
  pointer.stet the focus, keeping.stet what's saved, and coming_back.stet how that returns.
- Tests are filed by subject, and share playing.tests, measuring.tests and rules/samples.tests.

The page uses Stet's look, icons, data table, zoomable frame, dialog, toasts, tooltips and shortcuts.
The map and the chart are hand-written SVG, since this copy of Stet has no part for charts.
