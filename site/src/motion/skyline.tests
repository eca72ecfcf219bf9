import ../rules/grid { cell_count }

// The skyline of some sand, which is given by its column and its height, under a row 260 cells up.
fn outline(has_sand: fn(Int, Int) -> Bool) -> List<Height> {
  shades = List.filled_by(cell_count, at => u8(Int(has_sand(at % width, height - 1 - at / width))))
  skyline_of(shades, Line { level: 100.0 }, false)
}

fn peak_at(x: Int) -> Int { max(140 - (x - 300).abs() * 2, 20) }

test "drops of water in a heap, and sand that hangs over it, leave its outline alone" {
  skyline = outline((x, up) => {
    is_drop = up < peak_at(x) - 6 and (up + x * 7) % 20 < 3
    (up < peak_at(x) and not is_drop) or up > peak_at(x) + 9
  })

  expect every x in 0..width { (skyline[x] - peak_at(x)).abs() <= 2 }
}

test "a thin needle or slit is no part of the outline" {
  (from, to) = each((100, 101), (100, 102), (0, 1), (575, 576))
  odd_height = each(0, 200)
  skyline = outline((x, up) => up < if from <= x < to { odd_height } else { 50 })
  expect skyline.all(cells => cells == 50)
}

test "sand that's solid all the way up to the row is a stream, however wide" {
  (from, to) = each((0, 25), (200, 240), (550, 576))
  expect outline((x, up) => up < 50 or from <= x < to).all(cells => cells == 50)
}

test "a heap that has grown up to the row keeps its height" {
  skyline = outline((x, up) => up < 280 - x)
  expect skyline[0] >= 255 and skyline[30..280] == List.filled_by(250, k => 250 - k)
}

test "a cliff is cut back to 12 cells a column, and the heap behind it is kept" {
  skyline = outline((x, up) => up < if x < 100 { 10 } else { 50 })
  expect skyline[98..106] == [10, 10, 22, 34, 46, 50, 50, 50]
}

test "a bare floor has a flat outline" { expect outline((_, _) => false) == List.filled(width, 0) }
