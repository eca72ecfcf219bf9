# Sand Falling Through Bubbles

A sand picture on a desk, drawn in the browser by WebGPU. Six sands, some water and a little air are sealed between two panes. A row of bubbles holds the sand up and lets thin streams through. Dark grains drop straight and pale ones drift on the currents, so a banded mountain grows under each gap. A fall takes three to five minutes at the usual Air of 30. With the least air it takes about one minute, and with the most it takes 10 to 15, or up to 25 at a steep tilt. The frame then turns itself over, and the range that it made joins those in the far distance.

A range is finished once at least 95% of the sand has fallen and it has lain still for six seconds. Sand that lies on a bubble hasn't fallen, even if that bubble hangs below the row. Only a finished range makes the frame turn itself over, after some 20 seconds on show. If the sand stops sooner, the page says that the bubbles are holding it, until it runs again. That's only a pause: left alone, the sand breaks through somewhere else. The rule of cling comes first, though, so sand that's too light to part any two bubbles would stay held. In the falls that were tried, that never happened short of 95%.

- **Turn it over,** and the bubbles rise to catch the sand again.
- **Tilt it,** with the slider or by dragging the wooden frame.
- **Tap the row** to start a stream there. Drag to push bubbles about, or to stir the water.
- **Add air** for fewer streams and taller peaks, or take some out to let the sand pour. Within 15 seconds, the frame has as many bubbles as the slider reads, all of full size.
- Choose among four sets of colors, or hurry the fall. `?` lists the keys, and `?seed=7` in the address repeats a first picture.

To run it:

    stet run      # serves it at http://127.0.0.1:8080
    stet prove    # proves the rules
    stet test     # runs the tests, some of them in Chromium

## The rules

The water is a grid of cells, each the size of a grain. The cells and the bubbles are in a `Tank`, which other modules can change only through its five methods. These rules are proved of those methods, so they hold whatever the rest of the program asks for.

- **Every sand keeps its exact count.**
- **A falling grain displaces its own volume of water.** It changes places with the water in the next cell, and no other cell changes. So the water goes up just as far as the grain goes down. A grain's only other move is to change places with a lighter grain next to it.
- **Grains never pass through a bubble.** No grain is ever in a cell that a bubble covers. Grains and bubbles move one cell at a time, and a bubble can't move, swell or appear where there's a grain.
- **Two bubbles that touch part only when the load on them beats their cling.** That covers moving, shrinking and being drawn out. The load is the weight of the sand that's stacked on the two, plus any push. With no sand in the tank, that weight is nothing.

A push comes from a fingertip, from the syringe, or from the buoyancy of a bubble that's caught out of the row. The tank takes its caller's word for the push, and for which way is down.

Bubbles are soft, and their disks overlap where they're squeezed together. So the amount of water is exact as grains move, but varies a little as bubbles do, and it changes when air is added or taken out.

One more rule is proved, of each step of the world: **a range never becomes finished, and the frame never turns itself over, while more than 5% of the sand has yet to fall.** Counting the grains that have fallen is only tested.

## What's only tested

- The adding up of the sand on a bubble, that bubbles which touch leave no crack, and that a row with no load on it stays together.
- All of the motion: that grains fall the way gravity points, that heavy ones drop straight while light ones drift, the slopes of heaps, the sorting of the sands, and the currents.
- That the row meters the sand, catches it after a turn and answers to a fingertip and to the air.
- That held sand breaks through, that a fall comes to an end, and that the frame then turns itself over. Tests leave falls alone with little and much air, at several tilts and either way up.
- That the frame gets the air that the slider shows, even after rough handling.
- The picture. Tests open the page with a GPU, and look for the sands, streams, bubbles, sky, far ranges, fingertip and frame. They also work the controls and read the status line. The glitter, the stars and the desk have only been looked at.

It has been run only on Chromium's software GPU, so its frame rate on a real one isn't known.

## The code

It's all in site/src. Start with world.stet, which steps everything and runs as Wasm.

- rules/ has the tank and the proofs. Its state is all whole numbers.
- motion/ decides what ought to move: the grains, the currents, the raft of bubbles and the frame.
- drawing/ has the shaders, which draw a snapshot of the world.
- app.stet, controls.stet and pointer.stet are the page.

The page uses Stet's look, icons, dialog and shortcuts. It leaves out extra/gestures and extra/zoomable, since nothing here pans or zooms, and a fingertip has to act as soon as it lands. It has no tooltips, since every control but Help shows its own words.
