// What the world looks like at one moment, in the form that the shaders take.
import shading { Vec2, vec2 }
import ./motion/body { Body }
import ./motion/loose { Loose }
import ./rules/grid { Cell, index }

// A shade is 0 where there's no sand, and otherwise 1 more than the sand's place in `Sand.all`.
pub data Speck { at: Vec2, velocity: Vec2, shade: u32 }
pub data Disk { center: Vec2, radius: F32 }

// `shades` has a shade for each cell. Every grain is either there or among the specks.
pub data Contents { shades: List<u8>, specks: List<Speck>, disks: List<Disk> }

// A mark, by its column as it's seen.
pub data Pin { x: Int, is_live: Bool }

pub type Status = falling(percent: Int) | held(percent: Int) | finished

// `countdown` is the seconds until the frame turns itself over, if a time is chosen and a turn is
// on its way. `has_room_for_mark` says that one more mark would be live.
pub data Snapshot {
  contents: Contents,
  ranges: List<F32>,
  fingertip: Vec2?,
  pins: List<Pin>,
  has_room_for_mark: Bool,
  status: Status,
  countdown: Int?,
  angle: F64,
  seconds: F64,
}

pub fn Contents.new(cells: [Cell], loose: [Loose], bodies: [Body]) -> Contents {
  var shades = cells.map(shade_of), specks = List<Speck>()
  for grain in loose {
    at = index(grain.x, grain.y)
    if not grain.is_airborne() or shades[at] == 0 { continue }
    place = center_of(F64(grain.x) + grain.offset_x, F64(grain.y) + grain.offset_y)
    velocity = vec2(F32(grain.velocity.x), F32(grain.velocity.y))
    specks.push(Speck { at: place, velocity, shade: replace(edit shades[at], 0) })
  }

  disks =
    bodies.map(body => Disk { center: center_of(body.x, body.y), radius: F32(body.radius + 0.7) })
  Contents { shades, specks, disks }
}

fn shade_of(cell: Cell) -> u8 {
  if cell is :grain(sand) { u8(Int(sand) + 1) } else { 0 }
}

fn center_of(x: F64, y: F64) -> Vec2 { vec2(F32(x + 0.5), F32(y + 0.5)) }
