# Reviews

Each review describes the program as it was then. Since these two, both bugs have been fixed, and so have four of the other points: the arrow key that stopped the timer, the late spill, the mountain made with one mark, and "Set another".

## 2027-01-09, after Turns was added

Times are from the first picture, without Hurry. The settings are the usual ones unless they're given.

**Tried on the page, in Chromium:** Turns by the keys, the countdown, a stray key, the focus in each select, eleven odd seeds, eight window sizes, five minutes' memory and 150 random steps.

**Tried on a native build of the world:** 18 runs of half an hour, at Airs from 22 to 36, with tilts and several choices of Turns. 92 first falls. 44 long falls with marks. 260 taps on a marked row. 60 sessions of rough handling, each followed by a change of Air and the rest of a fall. Heaps piled against a wall nearly to the row, and then turned over.

Nothing panicked, no grain was lost where they were counted, and no timed turn came early. Every tap and mark that was checked under deep sand had its stream, the air always arrived, and every unmarked fall that was left to end did.

### Bugs

**1. Sand that has stopped is said to be falling again, though it still counts as stopped.** README.md says that a range is finished once 95% has fallen and that count has changed by fewer than 40 grains in six seconds, and that held sand is reported "until it runs again". So a trickle that's slower than this should change nothing.

- Open `?seed=68`, and touch nothing. The range is finished at 3:16, so it should stay finished, and turn at about 3:36. At 3:25 the line goes back to "99% has fallen. Tap the bubbles to start a stream…", though the count has changed by only 7 grains in the last six seconds. It's finished again at 3:31, and turns at 3:50. With a time chosen, the countdown vanishes meanwhile. Seeds 10, 33, 48, 54 and 59 do the same with Every 5 minutes, which makes 6 of the first 80.
- Open `?seed=1`, and at once press M, Left 17 times, F and M, for a mark at 152. From 8:45 to 9:32, "The marks have run dry" appears seven times, for one or two seconds each, and "Tap the bubbles to start a stream" comes back in between. It should stay up to be read. In the native build, with the mark at 150, it came and went 15 times in 15 minutes. At 14 of those, the count had changed by fewer than 40 in six seconds. Seven of eight single marks flickered so.

**2. A finished range is on show for 19 seconds, and not 20.** Open `?seed=1`, and set Air to 22. Help says that the frame shows a range "for at least 20 seconds", and README.md that it gets "its 20 seconds on show". The line reads "The range is finished." for 19.0 seconds, and the frame then turns. A countdown for a range that's finished late starts at 0:19.

### For the owner to decide

- **One arrow key stops the timer for good.** Open `?seed=1`, choose Air 22 and Every 5 minutes, click Hurry on and off, and press Down once. That leaves a fingertip on the glass, which counts as a hold. The line counts down to 5:00, and then reads "It turns over when you let go.", though no key is down. It still did at 6:40. The line doesn't say that F lets go. With Soon it gives no reason at all.
- **A fall that outlasts the time gets only 19 seconds on show,** which is what the ticket set out to cure. README.md gives this rule, but the ticket says that the frame turns when the time has passed. With Every 5 minutes, seed 1 at Air 36 first turns at 12:01. It happens at the usual Air too: seed 5 at Tilt -25 turns at 5:00, 10:30, 16:08, 21:43 and 27:36.
- **A late spill takes the countdown back.** With `?seed=78` and Every 5 minutes, the range is finished at 2:49. At 4:54 some 54 grains slip through, and the countdown vanishes. It returns at 5:00 as 0:19, and the frame turns at 5:19. That follows README.md, and isn't bug 1.
- **"0% has fallen. The marks have run dry." can show just after a turn,** with all of the sand on its way to the mark. With seed 1, wait for the range to finish, turn it over, set Tilt to -25 and mark 570. It shows for three seconds. In level frames it showed after 1 of 32 turns.
- **While Turns or Colors has the focus, as after choosing from it, the page's keys are dead.** H, ] and ? did nothing. The arrows change the choice, so Up turns Every 5 minutes into Soon. A click on the picture brings the keys back.
- **On a small phone held sideways, 568 by 270, the status line is written over the foot of the frame.** Upright phones down to 320 by 568 fit.

## 2027-01-09, a second look, mostly away from Turns

The code is the same as above, so those two bugs still stand. **I found no new bug.**

**Tried on the page, in Chromium:** a release over the controls and under Help, the keys while Help is open, a double click on Turn over, other keyboards, 10 to 144 frames a second, the controls at every width from 320 to 1299, marks by touch on a phone that's then turned sideways, and losing the GPU with settings made. Through 200 random drags and bursts of keys, each sand kept its exact count in what was sent to the GPU.

**Tried on a native build of the world:**

- 23 hours left alone, with six of them in one run. All 235 falls ended, at Airs from 22 to 36, level and tilted.
- 1,017 falls whose last sand was made hard to drain, by adding air late, rocking the frame or taking a turn back. All ended.
- 323 taps that were held for up to a second, and up to 12 cells off the row's line. Each had its stream.
- 72 sessions of spinning, tumbling, mashed taps, bubbles pushed to the floor, and Air changed under a resting fingertip. The row always recovered.
- 360 marked rows from Air 30 up, after drags, taps, tilts and changes of Air. None kept leaking.
- 80 falls with marks at a wall, close together or set before a turn. The peaks were at the marks in 79.
- Far ranges of heaps up to 300 high, which followed the heaps.

### For the owner to decide

- **A mountain made with one mark often doesn't go into the distance.** Open `?seed=1`, and when the range is finished press M, F, M and T. Four minutes later one peak fills half of the glass's height, and the line says 41%. Turn it over, and the far ranges don't change. README.md does ask for half of the sand, but the page never says so. In 12 such falls, 23% to 42% had fallen by then, under peaks from 151 to 197 high. With the mark at 16, two of three were still short of half after 20 minutes.
- **"Set another" is advice that can't work at Air 35 or 36.** Open `?seed=1`, set Air to 36, and press M, Left 34 times, F and M. At 9:41 the line says "The marks have run dry. Set another, or clear them." Set one at 416, under deep sand. Its pin is dim, since the dry mark keeps the only place, and a minute later it's still 58%. Removing the first mark or taking air out is what's needed, and the line names neither.
- **With less air than usual, a removed mark keeps pouring.** README.md says that its gap closes within ten seconds while a mark is set, and also that a short row may leak. Natively, with seed 440 and Air 24, mark 71. After 15 seconds, mark 522 and remove the first. Sand still pours at 71 half a minute later. At Air 28, a cleared mark was still pouring that long after in 9 of 12 trials. From Air 30 up it was in none of 48.
- **"Only a pause" can last two minutes.** Natively, with seed 1504, start at Air 26, and at 0:40 set Air 36 and Tilt -25. The sand is held at 89% from 1:08 to 2:59. Two of the 1,017 falls were held for over a minute.
- **If a mouse's release is lost, merely moving it turns the frame over.** I pressed on the wood and withheld the release, as a context menu might, though I couldn't open a real one here. With no button down, the frame then tilted after the pointer, and turned over when that reached the foot of the frame.
- **Hurry is weaker on a slow screen.** It gives three times the pace at 60 frames a second, twice at 30, 1.3 times at 20, and nothing at 15.
- **A sign that's typed with Alt does nothing.** Some Mac keyboards need Option for [ and ], so they'd have no keys for Tilt. AltGr worked, unless it came with Ctrl and Alt. These were made-up key events, and not real keyboards.
