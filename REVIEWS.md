# Reviews

## 2027-01-08, at 07495c5

I played the built site in Chromium, by keyboard, mouse and touch, and found two bugs.

### Bugs, worst first

**1. The browser's Back button replaces the kept journey with an older one.**

- Input: Use one tab, with nothing saved, on a day whose meadow is 8. Open `/`, begin, and let the
  stalk reach 5 drops. Open `/` again, as from a bookmark, and press Continue. Open at 16 and then 76
  drops, for 8.37 m at the second dawn. Press Back. The browser has to restore the first page from its
  back/forward cache, as Chromium did by default with the site on a plain static server.
- Right answer: The second dawn, with 8.37 m. README.md says that the browser keeps the latest journey
  in each meadow, that opening the meadow again brings it back, and that before dawn the night stands
  still until Continue. Its only exception is for two tabs.
- What it did: It went back to night 1 at 0.00 m, with the stalk growing and no Continue, and saved
  that over the kept journey without a press or a warning. A reload then gave night 1, so both presses
  were taken back. Forward showed the 8.37 m dawn again, but a reload there also gave night 1.
- Also: Leave for another page in the middle of a night, and press Back. The stalk drinks at once,
  with no Continue.

**2. One tap on the title screen's picture also presses the button that appears under the finger.**

- Input: Use a touch screen of 360 by 640, with nothing saved. Open `/?meadow=8`, and tap the sky once
  at (284, 30), or at (328, 30). For Repeat, leave that title screen open, finish a journey in a second
  tab (16 drops, and then never), and tap the first tab's picture once at (315, 600). That title
  screen, with "Your best" as the rival, also shows after a save has failed.
- Right answer: The journey begins, and nothing else happens, since none of those buttons was on the
  screen. README.md says that the page repeats only when it's asked to.
- What it did: Each tap began the journey. The first also muted the game, and saved that for later
  visits. The second opened the help. The third used Repeat, which read "Opening at 16" and can't be
  taken back, so that night could no longer be opened any later.

### For the owner to decide

I saw each of these, and they follow README.md or a ticket.

- A dead heat can replace the best. With a best of `22-100` in meadow 8, open at 16 and never. Both
  show 4.03 m and it's "A dead heat", but it's 8 mm longer, so it becomes the best that's raced.
- A challenge link that can't be read gives no notice if the meadow has a kept journey. With one,
  `?meadow=8&rival=16-76` brings that journey back against its old rival, and `rival=` leaves the
  address. A link that was cut short then looks as if it had worked.
- A challenge's title screen doesn't warn about a journey that another tab has kept since it opened.
  One tap on its picture replaced a journey that was at its sixth dawn.
- If the browser can't save, then at 360 by 640 the notice's Dismiss lies on Repeat. The picture stands
  in for the main button there, but on a phone nothing stands in for Repeat.
- Under four frames a second, the night slows down. At one frame a second, ten seconds gave 19 drops
  and not 77. Repeat still opened at its mark.

### What else I tried, and found right

- Seven nights by hand, and the same seven by Repeat, with frames of 1 to 900 ms and reloads between.
- R with Caps Lock, Ctrl, Alt and Meta, and in a pause. Space after Repeat had vanished with the focus.
- 700 random steps, with 34 reloads that changed no figure, and 18 logbooks that added up.
- Sixteen odd links, a damaged best, a full storage and a blocked one, Another meadow, the saved
  panorama, and opening at the moment that the dawn's chart advised.
- About 150 window sizes, for overlaps in the dock and at dawn, and for Repeat under Begin or Try this
  meadow again. The only flaw was that at 641 pixels wide, the gauge's figures shift the main button
  by 2 pixels.

I didn't listen to the sound, or try another browser or a real phone.

## 2027-01-08, a second look, at 4c279b9

I played the released site in Chromium, looking where the review above didn't, and found two more
bugs. The code hasn't changed since that review, so its two bugs are still open.

### Bugs, worst first

**1. After a click on Start again is called off, Space throws the kept journey away.**

- Input: With nothing saved, open `/?meadow=8`, begin, and open at 16 drops, for 4.03 m. Reload at 10
  drops in the second night. Press the mouse on Start again, think better of it, slide onto the
  picture, and let go. Press Space.
- Right answer: Continue, in night 2 with 4.03 m. The click was called off, the help says that Space is
  "Open the parasol, or go on", and Start again has no focus ring or other sign that it will take the key.
- What it did: It started again at night 1 with 0.00 m, and saved that, so a reload didn't bring the
  journey back. The same steps lost a journey of 19.24 m at its sixth dawn.
- Also: After a click on Mute is called off in that way, Space mutes the game and leaves the cap shut.

**2. After the browser resets its graphics, the panorama is blank, and an empty picture is saved.**

- Input: Use Chromium with its canvas on the GPU. Finish `16-40-100` against `?meadow=8&rival=16-100`,
  and stay on the ending. Have the browser lose and restore its canvases, as it does when its graphics
  process restarts. Press Save the panorama. I forced the restart with DevTools' command
  `Browser.crashGpuProcess`, under `--enable-gpu --use-angle=swiftshader --enable-unsafe-swiftshader
  --ignore-gpu-blocklist --enable-gpu-rasterization`.
- Right answer: The panorama shows again, as the meadow's own picture does after the same reset, and
  the saved file has the journey in it. Failing that, the page says that it couldn't make the picture.
- What it did: The panorama's frame stayed empty. It saved a PNG of 6870 by 920 in which every pixel
  was transparent, with no warning. A reload paints it again, but a player who trusts the file and
  presses Try this meadow again has lost that panorama.
- Note: Keep the race short. With those flags, the longer panorama of a race against the wild parasol
  wasn't lost.

### For the owner to decide

- With the browser's text size at 20 pixels and not 16, "Small windows" doesn't hold. At the second
  dawn of `16-40` in meadow 8, once it has come back, the report hides the flag at 360 by 640, and the
  dock runs off the side. At 667 by 375, the report hides the flag, the parent and the counts.
- With a Russian keyboard layout, which I emulated, the R, P and M keys do nothing.
- The meter marks of a very long panorama can be cut in half, on a narrow screen with one device pixel
  to a CSS pixel. I saw it at 360 by 640, with `62-89-62-89-62-63-15` in meadow 375. They were whole at
  densities of 2 and 3.

### What else I tried, and found right

- In a native build of the rules, the wild parasol in all 99,999 meadows, and each night's best moment
  in about 1,400 of them. Nothing panicked, and none came near the meadow's edge.
- The longest of those journeys, 35.42 m: its tour in three window shapes, saving it, and a double tap
  on See the journey with the processor slowed 6 and 20 times.
- 93 random dawns with a flight of 2 m or less, at seven window sizes each. No count was painted over
  by another, and no flag or count was under the report.
- The sound, by measuring its output: the wind, the chimes, and silence when muted, paused or ended.
- A browser that refuses to copy a challenge, a kept journey that's cut short, sorting the logbook, a
  double click on Pause, three time zones, four locales, and a dawn whose clock had run for 35 days.
- A page that Back restored kept the best that had been set meanwhile in another meadow.

I didn't try another browser, a real phone, a real GPU or a screen reader.
