// The helpers that the tests in world/ share. Each part of the world has its tests beside it there.
import ./fixtures { tank_with }
import ./motion/dice { Dice }
import ./motion/syringe { fewest_bubbles }
import ./partings { Causes, Scene }
import ./rules/bubble { usual_radius }
import ./rules/clock { steps_per_second }
import ./rules/grid { Cell, height }
import ./rules/sand { Sand }

// ---- Setting up. `opened` is a real fall, and the others are quicker, with sand that's made to
// order.

// The world as the page first shows it, four seconds into a fall, with these settings just made.
fn opened(
  seed: u32,
  air: BubbleCount = usual_bubbles,
  marks: [Int] = [],
  turns: Turns = :soon,
) -> World {
  var world = World(seed)
  run_for(edit world, 4)
  world.set_air(air)
  world.set_turns(turns)
  mark(edit world, marks)
  world
}

// A world with the usual row of bubbles, and this sand.
fn world_with(sand_at: fn(Int, Int) -> Sand?) -> World {
  var tank = tank_with(sand_at)
  for bubble in first_row(1, usual_bubbles) { expect tank.blow_in(bubble) }
  World { tank, grains: Grains(1), raft: Raft(tank.bubbles, first_level, 1), ranges: Ranges(1) }
}

// A world whose sand is all on the floor already.
fn finished_world() -> World {
  world_with((_, y) => if y >= height - 20 { Sand.quartz } else { none })
}

// A world with 2,000 grains of chalk, and this share of them on the floor. The rest are too light
// to part the bubbles, so they stay on the row for good.
fn world_stopped_at(percent: Int) -> World {
  world_with((x, y) => {
    is_above = y < 80 and 38 <= x < 538 and (79 - y) * 500 + x - 38 < (100 - percent) * 20
    is_below = (height - 1 - y) * width + x < percent * 20
    if is_above or is_below { Sand.chalk } else { none }
  })
}

// ---- Letting time pass

fn run_for(edit world: World, seconds: Int) {
  for _ in 0..seconds * 60 { world.step() }
}

// Runs until this long after the page opened, which is four seconds into the fall.
fn run_until(edit world: World, minutes: Int, seconds: Int) {
  while world.clock.steps < (4 + minutes * 60 + seconds) * 60 { world.step() }
}

// How long ago the page opened.
fn time_of(world: World) -> Duration { Duration.from_ms((world.clock.steps - 4 * 60) * 1000 / 60) }

// Takes air out, which is the quick way to a later point of a fall.
fn pour_until(edit world: World, percent: Int) {
  world.set_air(fewest_bubbles)
  while world.progress.percent < percent { world.step() }
}

// Runs until the sand is either held or finished.
fn run_until_stopped(edit world: World) {
  while world.status() is :falling(_) { world.step() }
}

fn run_until_finished(edit world: World) {
  while world.status() != :finished { world.step() }
}

// The slow and watchful way to wait for a finished range. It audits every parting on the way,
// checks where the sand ends up, and returns the most seconds on end for which that was said to be
// held.
fn let_fall(edit world: World, edit causes: Causes) -> Int {
  (start, half_turns) = (world.clock.seconds(), world.pose.half_turns)
  var pause = 0, longest_pause = 0
  while world.snapshot().status != :finished {
    run_audited(edit world, steps_per_second, edit causes)
    expect world.clock.seconds() - start < 30.0 * 60.0 and world.pose.half_turns == half_turns
    pause = if world.progress.is_held() { pause + 1 } else { 0 }
    longest_pause = max(longest_pause, pause)
  }

  expect world.tank.down == if world.pose.is_upside_down() { :north } else { :south }
  expect grains_on_the_floor(world) * 100 >= world.tank.amounts.sum() * 95
  longest_pause
}

// Runs the world, and expects each parting of two bubbles to have had the load for it.
fn run_audited(edit world: World, steps: Int, edit causes: Causes) {
  for _ in 0..steps {
    (cells, bubbles, line) = (copy world.tank.cells, copy world.tank.bubbles, world.raft.line)
    is_drawing = bubbles.size > world.air or world.raft.bodies[bubbles.size - 1].swelling_steps > 45
    world.step()
    scene = Scene {
      cells,
      bubbles,
      line,
      down: Gravity(world.pose.angle).down,
      hand: world.hand,
      is_drawing,
    }

    causes.audit(scene, world.tank.bubbles)
  }
}

// ---- What the owner does

// A fingertip lands on the row's line, and is lifted one step later.
fn tap(edit world: World, x: Int) {
  world.touch(F64(x), world.raft.line.y_at(F64(x)))
  world.step()
  world.let_go()
}

// Taps each column as if marking were on, which removes any mark that's there.
fn mark(edit world: World, columns: [Int]) {
  for x in columns { expect world.tap_mark(x) is none }
}

// Does one thing to the frame, at random.
fn meddle(edit world: World, edit dice: Dice) {
  match dice.between(0.0, 8.0).to_int_clamped() {
    0 => world.turn_over(is_clockwise: dice.chance(0.5))
    1 => world.tilt_to(dice.between(-40.0, 40.0).to_int_clamped())
    2 => world.set_air(dice.between(22.0, 37.0).to_int_clamped(22, 36))
    3 => world.let_go()
    4 => world.touch(dice.between(-200.0, 800.0), dice.between(-200.0, 600.0))
    else => world.touch(dice.between(0.0, 576.0), world.raft.line.level)
  }
}

// Moves the slider, and looks at the bubbles that would be drawn 15 seconds later.
fn expect_air_arrives(edit world: World, bubbles: BubbleCount) {
  world.set_air(bubbles)
  run_for(edit world, 15)
  radii = List.filled_by(bubbles, k => Int(usual_radius(k)))
  disks = world.snapshot().contents.disks
  expect world.tank.bubbles.map(bubble => bubble.radius) == radii
  expect disks.map(disk => disk.radius.to_int_clamped()) == radii
}

// Up to three places where a bubble hangs under the row, both of its ends, and any other place.
// Those without deep sand are left out.
fn places_to_tap(world: World, edit dice: Dice) -> List<Int> {
  (line, downward) = (world.raft.line, F64(world.tank.down.dy))
  hanging = world.raft.bodies.filter(body => (body.y - line.y_at(body.x)) * downward > 12.0)
  ends = [dice.between(0.0, 16.0), dice.between(560.0, 576.0)]
  awkward =
    (hanging[..min(hanging.size, 3)].map(body => body.x) + ends).map(x => x.to_int_clamped())
  deep = List.filled_by(width, x => x).filter(x => has_deep_sand(world, x))
  awkward.filter(x => deep.has(x)) + [deep[dice.between(0.0, F64(deep.size)).to_int_clamped()]]
}

// Whether 20 cells of sand lie on the row in this column.
fn has_deep_sand(world: World, x: Int) -> Bool {
  List.filled_by(50, up => under_row(world, x, -up)).count(cell => cell is :grain(_)) >= 20
}

// ---- Looking for a stream. Each of the first four answers a different question.

// Is a stream running here? This is the usual one, and allows the 40 cells to either side that
// README.md does. It looks well under the row, so it's slow to see a change, and misses a trickle.
fn has_stream_at(world: World, x: Int) -> Bool {
  var grains = 0
  for column in x - 40..=x + 40 {
    for depth in 40..=80 { grains += Int(under_row(world, column, depth) is :grain(_)) }
  }

  grains >= 15
}

// Where is sand leaving the row just now? This gives each grain's column, as it's seen. It finds a
// trickle or a leak, and leaves out the sand that's still sinking from a gap which has closed.
fn coming_through(world: World) -> List<Int> {
  sinking = world.grains.loose.filter(grain => {
    depth = (F64(grain.y) - world.raft.line.y_at(F64(grain.x))) * F64(world.tank.down.dy)
    grain.is_airborne() and 12.0 < depth < 30.0
  })

  sinking.map(grain => in_tank(world, grain.x))
}

// How many grains are falling within just 20 cells of this column? It can tell that there isn't
// even one. It looks at fixed rows, so it suits only the start of the first fall.
fn falling_near(world: World, x: Int) -> Int {
  world.grains.loose.count(grain => (grain.x - x).abs() <= 20 and 125 <= grain.y < 175)
}

// How many streams are there, wherever they may be? Each is a run of columns with more than a few
// stray grains. This too looks at fixed rows.
fn count_streams(world: World) -> Int {
  is_pouring = List.filled_by(width / 6, k => {
    var grains = 0
    for y in 130..150 {
      for x in k * 6..k * 6 + 6 { grains += Int(world.tank.at(x, y) is :grain(_)) }
    }

    grains >= 6
  })

  List
    .filled_by(is_pouring.size, k => is_pouring[k] and (k == 0 or not is_pouring[k - 1]))
    .count(it => it)
}

// Those of these places, as they're seen, where a stream is running.
fn streams_among(world: World, places: [Int]) -> List<Int> {
  places.filter(x => has_stream_at(world, in_tank(world, x)))
}

// The cell in this column that's so far under the row's line.
fn under_row(world: World, x: Int, depth: Int) -> Cell {
  level = world.raft.line.y_at(F64(x)).round().to_int_clamped()
  world.tank.at(x, level + depth * world.tank.down.dy)
}

// The tank's column that's this far from the left as it's seen, once the frame is at rest.
fn in_tank(world: World, x: Int) -> Int {
  if world.tank.down == :north { width - 1 - x } else { x }
}

// ---- Looking at the sand

// The height of the heaps that are drawn in each column, as it's seen.
fn heaps_of(world: World) -> List<Int> {
  (shades, is_upside_down) = (world.snapshot().contents.shades, world.tank.down == :north)
  List.filled_by(width, x => {
    var up = 0
    while shades[(if is_upside_down { up } else { height - 1 - up }) * width + in_tank(world, x)]
        > 0 {
      up += 1
    }

    up
  })
}

fn has_peaks_at(heaps: [Int], marks: [Int], lowest: Int = 0) -> Bool {
  tallest = peaks_of(heaps)[..marks.size]
  marks.all(x => tallest.any(peak => (peak - x).abs() <= 30 and heaps[peak] >= lowest))
}

// The columns that are the highest within 30 to either side, from the tallest down. A level summit
// counts once.
fn peaks_of(heaps: [Int]) -> List<Int> {
  var peaks = List<Int>()
  for x in List.filled_by(width, k => k).sorted_by(k => -heaps[k]) {
    is_highest = heaps[max(x - 30, 0)..min(x + 31, width)].all(other => other <= heaps[x])
    if is_highest and peaks.all(peak => (peak - x).abs() > 30) { peaks.push(x) }
  }

  peaks
}

fn far_ranges(world: World) -> List<F32> { world.ranges.remembered }

// Counts the grains that are nearer the floor than any bubble is, or that lie in a heap on it.
fn grains_on_the_floor(world: World) -> Int {
  (floor, up) = if world.pose.is_upside_down() { (0, 1) } else { (height - 1, -1) }
  lowest = world.tank.bubbles.map(bubble => (bubble.y - floor).abs()).min() else height
  var grains = 0
  for x in 0..width {
    for k in 0..height {
      if world.tank.at(x, floor + up * k) is :grain(_) { grains += 1 } else if k >= lowest { break }
    }
  }

  grains
}

// A number that changes if any grain or bubble is somewhere else.
fn fingerprint(world: World) -> u32 {
  var total: u32 = 0
  for cell in world.tank.cells {
    total = total *% 31 +% match cell {
      :grain(sand) => u32(Int(sand) + 1)
      :air => 9
      else => 0
    }
  }

  total
}

// Counts what would be drawn, and looks at each grain, without any help from the tank's own rules.
fn expect_rules_hold(world: World, amounts: [Int]) {
  contents = world.snapshot().contents
  var counts = List.filled(amounts.size + 1, 0)
  for shade in contents.shades { counts[shade] += 1 }
  for speck in contents.specks { counts[speck.shade] += 1 }
  expect counts[1..] == amounts

  for bubble in world.tank.bubbles {
    for dy in -bubble.radius..=bubble.radius {
      for dx in -bubble.radius..=bubble.radius {
        if dx * dx + dy * dy > bubble.radius * bubble.radius { continue }
        expect world.tank.at(bubble.x + dx, bubble.y + dy) is :air | :frame
      }
    }
  }
}
