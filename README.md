# Sand Falling Through Bubbles

This is a sand picture for a browser, to watch or to make mountains with. Six sands, some water and a little air are sealed between two panes. A row of bubbles holds the sand up, and lets thin streams through its gaps. Dark grains drop straight and pale ones drift on the currents, so a banded mountain grows under each gap. When the sand has fallen, the frame turns itself over, and the range that it made joins those in the far distance.

## Make a first mountain

You need Stet, and a browser that has WebGPU. In this folder, run:

    stet run

1. Open http://127.0.0.1:8080/?seed=1. The sand is already falling. The seed repeats the same first picture, and without one each visit has sand of its own.
2. Press M, F and M. That switches marking on, sets a mark in the middle of the glass, and switches marking off. A pin appears at the top, and the sand soon pours only there.
3. Press H to hurry, and wait for a minute and a half. One peak grows under the pin, nearly half as high as the glass.
4. Press T. The frame turns over, and your mountain appears in the distance.

Click Clear marks to let the sand choose its own places again. There's more that you can do, and `?` lists the keys.

- Tilt the frame with the slider, or by dragging the wood.
- Tap the row to start a stream there, or drag to push bubbles about and stir the water. The arrow keys slide a fingertip too, and F lifts it or puts it back.
- Add Air for fewer streams and taller peaks, or take some out to let the sand pour.
- Choose with Turns when the frame turns itself over, and with Colors among four sets of colors.

## The rules

Distances are in cells, each the size of a grain. The glass is 576 cells wide and 360 high, and a place is counted from its left as it's seen. Nothing outlasts a reload, so each visit starts with the usual settings and no marks.

### Sand and bubbles

- Every sand keeps its exact count.
- A falling grain displaces its own volume of water upward. It changes places with the water below it, and no other cell changes. A grain that rolls or drifts leaves its water level. Its only other moves are to change places with a grain above or below it, so that the heavier sinks, and to be lifted, by a bubble's shove or as it drifts in rising water.
- Grains never pass through a bubble. Both move one cell at a time, no grain is ever in a cell that a bubble covers, and a bubble can't move, swell or appear where there's a grain.
- Two bubbles that touch part only when the load on them beats their cling, whether one moves, shrinks or is drawn out. Their cling is 30 for each cell of the smaller one's radius. The load is the weight of every grain that's stacked on either with no water between, counted once, plus at most one push. Taps and marks add no load.
- A push has to be on one of the two bubbles, or on a third that touches both. It's 1000 from a fingertip that's within a cell of that bubble, or from the syringe as it draws that bubble out. The syringe sucks only at the newest bubble, and only if there are more than Air reads, or that one wouldn't fill.
- The only other push is buoyancy, which undoes knots. It's 100 for each cell past the fifth that a bubble hangs under the row's line, up to 1000, so it can beat any cling, whichever way the two then move. Only the cells that the bubble has room to rise through count, so one that's within five of the top of the frame gets none.
- Down is whichever of the grid's four directions points most steeply at the desk, for the angle that the frame is drawn at. A push from outside the glass doesn't move the water.

### Air and taps

- Within 15 seconds, the frame has as many bubbles as Air reads, all of full size. That's from 22 to 36, and usually 30.
- The row has room for four streams up to Air 30, three up to 32, two up to 34, and then one.
- A tap starts a stream. If at least 20 cells of sand lie on the row there, one is running within 40 cells five seconds later, at any Air and either way up. The tap shifts the bubbles aside in every layer, and tries the places next to it if they won't move.
- No tap's stream is replaced in its first five seconds. If there's no room for one, then once it's running it takes the place of the stream with the least time left, but never a live mark's. If marks have all the places, it closes after its five seconds.
- A fingertip that the keys put on the glass leaves by itself, without a tap, after 20 real seconds with no press of an arrow or F. Hurry doesn't shorten those, and they go on while the page is hidden. The next such key brings it back from where it was. A mouse or a finger can stay for any time.

### Marks

- While marking is on, a tap on the glass sets a mark in that column, and touches neither water nor bubbles. With the keys, the arrows choose the place and F taps. Switching marking on takes any fingertip out of the water, without a tap.
- A tap within 20 of a mark removes it, and Clear marks removes them all. A fifth mark is refused, and so is one that's less than 60 from another, and the status line says why.
- A mark keeps its place as it's seen, through tilts and turns. It shows as a pin at the top of the glass, with a faint line to the floor while marking is on.
- The oldest marks are live, as many as the row has room for streams. The others are dim until there's room.
- A live mark starts a stream as a tap would, and can take the place of a tap's. It has no time limit, so it keeps its place while it's dry, and runs whenever sand reaches it.
- While any mark is set, the row opens no gap by itself, however long the sand is held. Those that it had opened close within ten seconds, and so does that of a mark which is removed or goes dim, but see the limits below. Once the last mark is gone, the row chooses for itself again. If none is ever set, marks change nothing in how anything moves.
- The peaks grow at the marks. In a level frame with Air 30 or more and one or two live marks, the tallest peaks after four minutes are within 30 of them in at least nine falls of ten, even if they were set before a turn. Two marks that are less than 110 apart each pour up to 15 farther from the other, or their peaks would merge.
- A short row's slack is drawn to the marks, so with less air their gaps are wide and their mountains broad.

### The end of a fall

- A fall takes three to five minutes at the usual Air, as little as one with the least, and up to 25 with the most. The first is partly done when the page opens.
- A grain has fallen once it's under the row's line with no bubble between it and the floor, though it may still be sinking.
- The fallen grains are counted once a second. The sand has stopped once that count has changed by fewer than 40 in six seconds. It stays stopped until the count changes by 100 or more in six seconds, or the frame is turned over. The change is the highest count less the lowest, so one that goes up and comes back has changed.
- Once the sand has stopped, the range is finished if at least 95% has fallen, and otherwise the sand is held. A trickle that's too slow to start it again takes back neither the message nor the countdown. But the share that's shown follows it, and it can carry held sand to a finished range.
- With no mark set, the status line says that the bubbles are holding the sand. That's only a pause, since it breaks through somewhere else. Sand that's too light to part any two bubbles would stay held, but no fall that was tried has ended that way short of 95%.
- Marks often leave sand on top, and the line then says that they have run dry. It advises setting another, or removing a bright pin to make room if another would be dim or a fifth.

### Turning over

- At each turn, the bubbles rise to catch the sand again.
- The frame turns itself over only when the range has been finished for 20 seconds on end with no mark set, the owner has no hold on it, and a turn is due. It then turns within a second. So a slow fall is never cut short, and a range gets its full 20 seconds after the last mark is gone. Any fingertip on the glass is a hold, even one that the keys left there.
- Turns says when a turn is due. With Soon, the usual choice, one always is, and with Never, none ever is. With every 5, 10 or 30 minutes, one is due that long after the last turn, or after the page opened.
- Every turn starts that time again, by hand or not, and nothing else does. So if you choose a time that has passed already, a turn is due at once.
- With a time chosen and no mark, the status line for a finished range counts down to the end of that time or of the 20 seconds, whichever is later, in seconds that are rounded up. If a mark is set, or the count has run out under a hold, the line says what the frame is waiting for.
- The clock keeps the picture's time. Hurry speeds it up, it waits while the page is hidden, and below about 20 frames a second it falls behind with the sand. The four seconds that the sand has fallen before the first picture don't count toward a chosen time.
- A turn sends the range into the distance if it has had ten seconds to settle since the last turn, and either half of the sand has fallen or its outline is at least 120 high somewhere, which is a third of the glass.
- That outline follows the heaps on the floor, without the sand that's still sinking. No two neighboring columns differ by more than 12, so a cliff is cut back and an overhang is left out. Sand that's solid from the floor to the row, as it can be on the lower wall of a tilted frame, counts as a stream, and the outline runs level through it.

## Known limits

- A rare knot won't open for a tap, because its bubbles cling too hard or have sand jammed between them. About 1 trial tap in 5,000 started no stream in a level frame, and 1 in 200 in a tilted one, mostly at Air 36. In a tilted frame, a stream can also slant away from the tap. The trials left out a row that's within 80 of the floor, as it can be for a while after a turn.
- Below Air 30, a removed mark can pour for longer than ten seconds.
- A marked row can leak where it's too short to reach the walls, or has been upset by a turn. From Air 30 up, about 1 trial fall in 14 leaked after a turn, usually for a second, but at a wall for up to two minutes.
- A pause can last about two minutes. With much air, a spill can take back a finished range several times.
- The marks can be called dry for some seconds just after a turn.
- The air doesn't keep its exact volume, as the sand does. Squeezed bubbles overlap, so the air varies by up to 8% during a fall, and the water by under 1%. Both also change with Air.
- The page's keys do nothing while Turns or Colors has the focus, or with Alt down.
- Hurry is weaker below 60 frames a second.
- In a window as low as 568 by 270, the status line covers the foot of the frame.
- The page has been run only on Chromium's software GPU, so its frame rate on a real one isn't known.

## What's proved

`stet prove` proves these for every input, in about a minute.

- **Sand and bubbles.** Every rule under that heading is proved. The cells and bubbles are in a `Tank`, which other modules can change only through its methods, so they can't break its rules. It's also proved that the tank is told the true down, and where the fingertip, the syringe and the row's line really are, to the nearest cell.
- **The end of a fall.** The count of fallen grains is exact, and the sand is said to be falling, held or finished just as the rules say. A range never becomes finished, and the frame never turns itself over, while more than 5% of the sand has yet to fall. Wherever the row's line is, no more than 5% then has a bubble under it.
- **Turning over.** The frame turns itself over only when the rules allow it, and then within a second. Each turn starts the time again, and nothing else does. There's a countdown just when the rules say, it has the right value, and the frame never turns itself over while that's more than one second.
- **Marks.** There are at most four, at least 60 apart. A tap sets, removes or refuses one just as the rules say, and only that or clearing them changes the marks. Each has a pin, the right ones are live, and the page is told that there's room for another just when that would be live. While a mark is set, the row opens no gap by itself, and keeps one place for each live mark, whatever has been tapped.
- **Far ranges.** A turn sends a range into the distance just when the rule says, going by the share that was last counted. No two of its neighboring columns differ by more than 12. Cutting back its cliffs raises no column, and changes nothing if there's no cliff and no stream.

The proofs stop at these points.

- They say which grains and bubbles may move, and not that any do. So nothing is proved of how long a fall takes, and a turn can come long after its time, or later than the countdown says.
- They count time in steps of the world, with one count of the sand in every 60.
- They take the row's line to be wherever the raft of bubbles puts it. In a swing, sand can hold half of the bubbles under it for a while, and those count as buoyant.
- They leave out the place of a fingertip that's thousands of cells outside the frame, which is only tested.
- Up and level are the grid's. In a tilted frame, a grain can roll a few cells along a row that really runs uphill.
- They allow a shove to lift any grain, and they count fallen grains from the floor that the frame will have once it's at rest.
- They end at the world, and say nothing of the page.
- They're about calls that return. Indexes and overflow are checked at run time wherever they aren't proved safe.

## What's only tested

`stet test` runs the tests, some of them in Chromium. It can take half an hour, and `--only WORD` picks some by their titles.

- **The motion.** Tests check that grains fall at gravity's angle, that heavy ones drop straight while light ones drift, the slopes of heaps, the sorting of the sands, the currents, and which grains a shove moves. Six recorded falls have to come out the same to the grain, three of them with taps or marks.
- **The row.** Tests check that touching bubbles leave no crack, and that the row stays together with no load, floats along its line, meters the sand, catches it after a turn, and gets the air that the slider shows. The rule of cling is also audited from outside the tank, by a slow model, through whole falls, taps, marks and rough handling.
- **Taps and marks.** Tests check that each starts a stream across the range of Air and either way up, that they share the row, that a marked row closes up elsewhere, and that the peaks grow at the marks. The figures for trials above come from runs that aren't among the tests.
- **Falls and turns.** Tests check that held sand breaks through, that a fall ends with the frame at rest, and that down points down the screen all through a turn. They check that a second has 60 steps, that the clock starts as the page opens, and that each chosen time is kept to the second. Finding a far range's outline is only tested too.
- **The page.** Tests check that the world gets the owner's settings, taps and holds as they were made, from the keys or a pointer. They check that a second finger does nothing, the 20 seconds of the keys' fingertip, Hurry, a hidden page, the words of the status line, and that the controls fit a phone. They look for the sands, streams, bubbles, sky, far ranges, fingertip, pins and frame in the picture. The glitter, the stars and the desk have only been looked at.

## The code

It's all in site/src, and a file's tests are beside it. Start with world.stet, which steps everything and runs as Wasm.

- world/ has the rest of the world, in parts: the clock, the fall, the fingertip, the frame, the marks, the picture and the row. The helpers for their tests are in world.tests.
- rules/ has the tank, the marks, the clock and the choices of Turns. Its state is all whole numbers.
- motion/ decides what ought to move: the grains, the currents, the raft of bubbles and the frame. There, gaps.stet shares the row among the gaps that the sand, taps and marks open, and seams.stet keeps a marked row shut.
- The proofs/ folder in each of those two has lemmas, which a reader can skip.
- drawing/ has the shaders, which draw a snapshot of the world.
- app.stet, controls.stet, pointer.stet and status_line.stet are the page. The helpers for their tests are in tabs.tests.

The page uses Stet's look, icons, dialog and shortcuts. It leaves out extra/gestures and extra/zoomable, since nothing here pans or zooms, and a fingertip has to act as soon as it lands. It has no tooltips, since every control but Help shows its own words. Turns and Colors are plain selects, and not those of widgets/menus, since their choices need no markup.
