// The places that the owner has marked for the sand to pour at.
import ./bubble { Column }

const most_marks = 4
const least_spacing = 60
const removing_reach = 20

pub type Refusal = too_many | too_near

// `columns` has the oldest first. They count from the left of the glass as it's seen, whichever way
// up the frame is.
pub type Marks { pub readonly columns: List<Column> = [] }
  claim @columns.size <= 4
  claim every later in 0..@columns.size {
    every earlier in 0..later { (@columns[later] - @columns[earlier]).abs() >= 60 }
  }

pub fn Marks.new() -> Marks {
  claim result.columns.is_empty()

  Marks {}
}

// Removes the mark that's near this column, or else sets one there.
pub fn Marks.tap(edit self, x: Column) -> Refusal? {
  spec before = old @columns
  spec is_on_a_mark = any mark in before { (mark - x).abs() <= 20 }
  spec is_near_a_mark = any mark in before { (mark - x).abs() < 60 }

  claim every k, mark in before {
    if (mark - x).abs() <= 20 { @columns == before[..k] + before[k + 1..] }
  }

  claim (result == some(:too_many)) == (not is_on_a_mark and before.size == 4)
  claim (result == some(:too_near)) == (not is_on_a_mark and before.size < 4 and is_near_a_mark)
  claim if result is not none { @columns == before }
  claim if result is none and not is_on_a_mark { @columns == before + [x] }

  if @columns.find_where(mark => (mark - x).abs() <= removing_reach) is some(k) {
    @columns.remove(k)
    return none
  }

  if @columns.size >= most_marks { return Refusal.too_many }
  if @columns.any(mark => (mark - x).abs() < least_spacing) { return Refusal.too_near }
  @columns.push(x)
  none
}
