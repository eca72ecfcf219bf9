# Sand Falling Through Bubbles

A sand picture on a desk, drawn in the browser by WebGPU. Six sands, some water and a little air are sealed between two panes. A row of bubbles holds the sand up and lets thin streams through. Dark grains drop straight and pale ones drift on the currents, so a banded mountain grows under each gap. A fall takes about three to five minutes at the usual Air of 30. The first is partly done when the page opens, and takes about three. With the least air that one takes about a minute, and with the most about 10 to 15, or up to 25 at a steep tilt. Later falls with the most air take 15 to 25. The frame then turns itself over, and the range that it made joins those in the far distance.

A range is finished once the sand has stopped, with at least 95% of it fallen. A grain has fallen once it's below the row, though it may still be sinking. Sand that has a bubble under it hasn't fallen, even if that bubble hangs below the row. Only a finished range makes the frame turn itself over, after 20 seconds on show, or longer if Turns says so. If the sand stops sooner, the page says that the bubbles are holding it, until it runs again. That's only a pause: unless a mark is set, the sand breaks through somewhere else. The rule of cling comes first, though, so sand that's too light to part any two bubbles would stay held. In the falls that were tried, that never happened short of 95%.

- **Turn it over,** and the bubbles rise to catch the sand again. The range joins those in the distance if half of the sand has fallen, or if its outline there would be at least 120 cells high somewhere, which is a third of the glass. Either way, it needs ten seconds to settle after the last turn.
- **Choose when it turns itself over,** with Turns: Soon, every 5, 10 or 30 minutes, or Never.
- **Tilt it,** with the slider or by dragging the wooden frame.
- **Tap the row** to start a stream there. Drag to push bubbles about, or to stir the water. The arrow keys slide a fingertip too, and F lifts it or puts it back.
- **Mark where the peaks go.** Press Mark or M, and tap the glass. The sand then pours at the marks.
- **Add air** for fewer streams and taller peaks, or take some out to let the sand pour. Within 15 seconds, the frame has as many bubbles as the slider reads, all of full size.
- Choose among four sets of colors, or hurry the fall. `?` lists the keys, and `?seed=7` in the address repeats a first picture.

To run it:

    stet run      # serves it at http://127.0.0.1:8080
    stet prove    # proves the rules
    stet test     # runs the tests, some of them in Chromium

## Rules and limits

- **Sand has stopped once the count of fallen grains has changed by fewer than 40 in six seconds.** It stays stopped until that count changes by 100 or more in six seconds, or the frame is turned over. A slower trickle takes back neither the message nor the countdown, though the share that's shown follows it, and can carry held sand to a finished range. The count is taken once a second, and its change is the highest less the lowest, so one that goes up and comes back has changed.
- **A tap starts a stream.** If at least 20 cells of sand lie on the row there, one is running within 40 cells five seconds later, at any Air and either way up. The tap shifts the bubbles aside, in every layer, and tries the places next to it if they won't move. It adds no load, so they still part only by the rule of cling.
- **A fingertip that the keys put on the glass leaves by itself,** without a tap, after 20 real seconds with no press of an arrow or F. Hurry doesn't shorten those, and they go on while the page is hidden. Until then it's a hold, and the next such key brings it back from where it was. A hold by a mouse or a finger has no limit.
- **A rare knot won't open,** because its bubbles cling too hard or have sand jammed between them. In a level frame, 2 of some 9,600 trial taps had no stream five seconds later. One was at a knot, among 1,400 at Air 36. At the other, with Air 22, the sand ran out first. In a tilted frame 5 of 890 had none, and 4 of those were among 271 at Air 36. There, a stream can also slant away from the tap. The trials leave out a row that's within 80 cells of the floor, as it can be for a while after a turn.
- **The row has room for only a few streams,** from four at the usual Air to one at 35 or 36. If there's no room for a tap's stream, then once it's running it takes the place of the one with the least time left, but never a mark's. No tapped stream is replaced in its first five seconds.
- **A far range is the outline of the heaps on the floor at the turn,** without the sand that's still sinking. No two neighboring columns differ by more than 12 cells, so a cliff is cut back to that, and an overhang is left out. Sand that's solid all the way from the floor to the row, as it can be on the lower wall of a tilted frame, counts as a stream. The outline runs level through it.
- **Buoyancy is a load.** The load on two bubbles includes the buoyancy of one that's caught under the row, which is what undoes knots. That can beat any cling, whichever way the two then move. It causes about one parting in ten in a fall that nobody touches, and a few with each tilt of a crowded row.
- **The air doesn't keep its exact volume,** as the sand does. Squeezed bubbles overlap, so the air varies by up to 8% during a fall, and the water by under 1%.
- **Nothing outlasts a reload.** Each visit starts with new sand, the usual settings and no marks.

## Turns

- **With Soon, a finished range is turned over after its 20 seconds on show.** Each visit starts with that. With Never, the frame doesn't turn itself over at all.
- **With a time chosen, a turn is due once that long has passed since the last one,** or since the page opened. The frame never turns itself over sooner. A turn by hand starts the time again. A tilt or a change of choice doesn't, so a time that has passed already is due at once.
- **A turn that's due still waits for all that Soon waits for:** a range that's finished and has had its 20 seconds on show, no hold on the frame, and no mark for 20 seconds. It then comes within a second, and the time starts again from there. So a fall that takes longer than the time, as one with much air does, isn't cut short.
- **The clock keeps the picture's time.** Hurry speeds it up, and it waits while the page is hidden. On a device that draws fewer than about 20 frames a second, it falls behind with the sand. The four seconds that the sand has fallen before the first picture don't count.
- **With a time chosen, the status line for a finished range counts down to the turn,** in seconds that are rounded up. That's to the end of the time or of the 20 seconds, whichever is later. If a mark is set, or the count has run out under a hold, the line says what the frame is waiting for.

## Marks

Distances are in cells, across from the left of the glass as it's seen.

- **While marking is on, a tap on the glass sets a mark in that column,** and touches neither water nor bubbles. With the keys, the arrows choose the place and F taps. A tap within 20 of a mark removes it. A fifth mark is refused, and so is one that's less than 60 from another, and the status line says why. Clear marks removes them all. Switching marking on takes any fingertip out of the water, without a tap.
- **A mark keeps its place as it's seen,** through tilts and turns. It shows as a pin at the top of the glass, with a faint line to the floor while marking is on.
- **The oldest marks are live,** as many as the row has room for streams at that Air. The others are dim until there's room. A live mark keeps its place even while it's dry.
- **A live mark starts a stream as a tap would, and has no time limit.** It runs whenever sand reaches it. It adds no load, so bubbles still part only by the rule of cling. All of 1,540 trial marks under deep sand had a stream five seconds later, at every Air and either way up.
- **While any mark is set, the row opens no gap by itself,** however long the sand is held. Those that it had opened close within ten seconds, and so does that of a mark which is removed or goes dim. Of 1,311 trial marks from Air 30 up, level and tilted, 2 left sand leaking after that time, each in a row that a turn had upset.
- **A tap never takes a live mark's place.** If there's no room for its stream, that closes after its first five seconds. A live mark does take a tapped stream's place, once those are over.
- **The peaks grow at the marks.** In a level frame with Air 30 or more and one or two live marks, the tallest peaks after four minutes are within 30 of them in at least nine falls of ten, even if they were set before a turn. They were in all of 112 trial falls, 84 of which began with a turn. Two marks that are less than 110 apart each pour up to 15 farther from the other, or their peaks would merge.
- **Sand may still leak** where the row is too short to reach the walls, or is upset by a turn. From Air 30 up, sand came through more than 45 from any mark, after the first ten seconds, in none of 28 trial falls without a turn and in 6 of 84 with one. Five of those lasted a second, and one, at a wall, for about two minutes. A short row's slack is drawn to the marks, so with less air their gaps are wide, and their mountains broad.
- **Marks often leave sand on top.** If it stops short of 95%, the range isn't finished, and the status line says that the marks have run dry. It advises setting another, unless that would be dim or a fifth. Then it advises removing a bright pin to make room.
- **While any mark is set, the frame never turns itself over.** Once the last is gone, the row chooses for itself again, and a finished range gets its full 20 seconds on show.
- **If no mark is ever set, marks change nothing** in how anything moves.

## Known limits

- Below Air 30, a mark that has been removed can go on pouring for longer than ten seconds.
- A pause in the fall can last about two minutes. With much air, a spill can take back a finished range several times.
- The marks can be called dry for some seconds just after a turn.
- The page's keys do nothing while Turns or Colors has the focus, or with Alt down.
- Hurry is weaker below 60 frames a second.
- In a window as low as 568 by 270, the status line covers the foot of the frame.

## What's proved

The water is a grid of cells, each the size of a grain. The cells and the bubbles are in a `Tank`, which other modules can change only through its methods. These rules are proved of those methods, so they hold whatever the rest of the program asks for.

- **Every sand keeps its exact count.**
- **A falling grain displaces its own volume of water upward.** It changes places with the water in the cell below, and no other cell changes. A grain that rolls or drifts leaves its water level. Its only other moves are to be lifted, and to change places with a grain above or below it, so that the heavier sinks.
- **Grains never pass through a bubble.** No grain is ever in a cell that a bubble covers. Grains and bubbles move one cell at a time, and a bubble can't move, swell or appear where there's a grain.
- **Two bubbles that touch part only when the load on them beats their cling.** That covers moving, shrinking and being drawn out. Their cling is 30 for each cell of the smaller one's radius. The load is the sand on them, plus at most one push.
- **The sand on two bubbles is the weight of every grain that's stacked on either,** with no water between, and each grain counts once.
- **A push has a source.** It has to be on one of the two bubbles, or on a third that touches both. It's 1000 from a fingertip that's within a cell of that bubble, or from the syringe as it draws that bubble out. Otherwise it's buoyancy: 100 for each cell past the fifth that the bubble hangs under the row's line, up to 1000. Only the cells that it has room to rise through count, so a bubble within five of the top of the frame gets none.

The tank has to be told which way is down, and where the fingertip, the syringe and the row's line are. These are proved of the world that tells it:

- **Down is the true one.** Of the grid's four directions, it's the one that points most steeply at the desk, for the angle that the frame is drawn at.
- **A grain is lifted only by a bubble's shove, or as it drifts in water that's rising.**
- **The sources are the world's own,** to the nearest cell, whenever a bubble moves. With no fingertip down there's no push from one. The syringe sucks only at the newest bubble, and only if there are more than the slider reads, or that one wouldn't fill.
- A push from outside the glass doesn't move the water.

These are proved of the end of a fall, and of Turns:

- **A range never becomes finished, and the frame never turns itself over, while more than 5% of the sand has yet to fall.** The count of fallen grains is exact: it's those that are under the row's line, with no bubble between them and the floor. Wherever that line is, no more than 5% of the sand then has a bubble under it.
- Falling sand stops just when its count has changed by fewer than 40 in six seconds.
- **Sand that has stopped is never said to be falling again before a turn, unless the count has changed by 100 in six seconds.** Once it has, the sand is said to be falling.
- The sand is said to be held just when it has stopped short of 95%.
- **With a time chosen, the frame never turns itself over before that time is up.** Each turn starts the time again, and nothing else does. With Never, it doesn't turn itself over at all.
- **It never turns itself over while the owner has a hold on it, while a mark is set,** or for 20 seconds after the last mark is gone. A fingertip that the keys put on the glass is a hold, for as long as it's there.
- **It never turns itself over until the range has been finished for 20 seconds on end.**
- **Nothing else puts a turn off.** Once all of those allow it, the frame turns within a second. Nothing is proved of how long they take, so a turn can come long after its time.
- There's a countdown just when a time is chosen, the range is finished and no mark is set. It's the rest of the time or of the showing, whichever is longer, rounded up. The frame never turns itself over while that's more than one second. But the turn may come later than it says, as when more sand falls.

These are proved of marks and far ranges:

- **While a mark is set, the row never chooses a gap of its own.** It keeps one place for each live mark, whatever has been tapped. That the bubbles really open at the mark, and close up everywhere else, is only tested.
- **A mark adds no load,** since the sources above are the only ones that the tank is told of.
- There are at most four marks, at least 60 apart. A tap removes, refuses or sets one just as the rules above say, and only that or clearing them changes the marks.
- Each mark has a pin, and just the oldest are live: four up to Air 30, three up to 32, two up to 34, and then one. The page is told that there's room for another just when that would be live.
- **A turn sends a range into the distance just when it has had its ten seconds, and either half of the sand has fallen or its outline is at least 120 high somewhere.** The share is the one that was last counted, and finding the outline is only tested.
- **In a range that goes into the distance, no two neighboring columns differ by more than 12 cells.** Cutting back its cliffs raises no column, and changes nothing if there's no cliff and no stream. Finding the heaps' heights is only tested.

### Where the proofs stop

- The proofs count time in steps of the world, with one count of the sand in every 60. It's only tested that a second has 60 steps, and that the clock starts as the page opens.
- They say which grains and bubbles may move, and not that any do.
- The row's line is wherever the raft puts it. That the bubbles really float along it is only tested, as the frame is rocked. In a swing, sand can hold half of them under it for a while, and those count as buoyant.
- Up and level are the grid's. In a tilted frame, a grain can roll a few cells along a row that really runs uphill.
- A shove may lift any grain. Which ones it does move is only tested, and so are the currents.
- The place of a fingertip that's thousands of cells outside the frame is only tested.
- The floor, for counting fallen grains, is that of the frame once it has come to rest. That it has by the end of a fall is tested.
- Bubbles are soft, and their disks overlap where they're squeezed together. So the amount of water is exact as grains move, but varies a little as bubbles do, and it changes when air is added or taken out.
- They end at the world. It's only tested that it gets the owner's settings, taps and holds as they were made, and that the picture and the status line show what it holds.
- They're about calls that return. Indexes and overflow are checked at run time wherever they aren't proved safe.

## What's only tested

- That bubbles which touch leave no crack, which is tried for every two sizes, and that a row with no load on it stays together.
- The rule of cling is also audited from outside the tank, at every step of three whole falls, the ends of six more, and rough handling. Each parting needs the sand for it, by a slow model, or else a fingertip, the syringe or a bubble that hangs under the row.
- All of the motion: that grains do fall, and at gravity's angle, that heavy ones drop straight while light ones drift, the slopes of heaps, the sorting of the sands, and the currents.
- That the row meters the sand, catches it after a turn and answers to a fingertip and to the air.
- That a tap starts a stream: at every Air and either way up, at the row's ends and its knots, in quick succession, and through the page by a finger and by the keys. The taps at every Air are audited for cling too.
- That a mark starts a stream, at six Airs and either way up, that other gaps close, that taps and marks share the row, and that the peaks grow at the marks. Marks are audited for cling too. The figures for trials come from runs that aren't among the tests.
- That the line gives the right advice for dry marks, that a mark which is set as it advises does pour, and that a mountain made with one mark goes into the distance.
- That three falls which nobody touches go as they were recorded, grain for grain.
- That held sand breaks through, that a fall comes to an end, and that the frame then turns itself over. Tests leave falls alone with little and much air, at several tilts and either way up.
- That each of the three times turns the frame on the second, that Hurry speeds the clock up and a hidden page stops it, and that the controls fit a phone without covering the frame.
- That the frame gets the air that the slider shows, even after rough handling.
- That the tank's down points down the screen, all through a turn.
- That a far range follows the heaps that are drawn and keeps their peaks, whether they have settled or sand is pouring onto them, level or tilted.
- The keys, and that each tap is felt, and that a second finger does nothing while the first is down.
- That the keys' fingertip leaves after 20 real seconds, without a tap, and that a finger's doesn't.
- The picture. Tests open the page with a GPU, and look for the sands, streams, bubbles, sky, far ranges, fingertip, pins and frame. They also work the controls and read the status line. The glitter, the stars and the desk have only been looked at.

It has been run only on Chromium's software GPU, so its frame rate on a real one isn't known.

## The code

It's all in site/src. Start with world.stet, which steps everything and runs as Wasm.

- rules/ has the tank, the marks and their claims, and the choices of Turns. Its state is all whole numbers.
- motion/ decides what ought to move: the grains, the currents, the raft of bubbles and the frame. A tap's or a mark's gap is in wedge.stet, what keeps a marked row shut is in seams.stet, and a far range's outline is in skyline.stet.
- The proofs/ folder in each of those has lemmas, which a reader can skip.
- drawing/ has the shaders, which draw a snapshot of the world.
- app.stet, controls.stet and pointer.stet are the page.

The page uses Stet's look, icons, dialog and shortcuts. It leaves out extra/gestures and extra/zoomable, since nothing here pans or zooms, and a fingertip has to act as soon as it lands. It has no tooltips, since every control but Help shows its own words. Turns and Colors are plain selects, and not those of widgets/menus, since their choices need no markup.
