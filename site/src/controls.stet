// What the owner has asked for, and the panel and the keys that they ask with.
import browser
import icons { Icon }
import shading { vec2 }
import widgets/dialog
import widgets/shortcuts { Command }
import ./drawing/palette { Scenery }
import ./motion/pose { steepest_degrees }
import ./motion/syringe { BubbleCount, fewest_bubbles, most_bubbles, usual_bubbles }
import ./pointer
import ./rules/bubble { Column }
import ./rules/turns { Turns }
import ./status_line { StatusLine }

type Action =
  | turn_over
  | tilt_left
  | tilt_right
  | level
  | more_air
  | less_air
  | slide(right: Int, down: Int)
  | press_or_lift
  | mark
  | recolor
  | hurry
  | help

pub type MarkWish = tap(Column) | clear

const commands: List<Command<Action>> = [
  Command { id: :turn_over, label: "Turn the frame over", keys: "t" },
  Command { id: :tilt_left, label: "Tilt it left", keys: "[" },
  Command { id: :tilt_right, label: "Tilt it right", keys: "]" },
  Command { id: :level, label: "Stand it level", keys: "0" },
  Command { id: :more_air, label: "Add a bubble", keys: "plus" },
  Command { id: :less_air, label: "Take a bubble out", keys: "-" },
  Command { id: :slide(-1, 0), label: "Slide a fingertip left", keys: "left" },
  Command { id: :slide(1, 0), label: "Slide it right", keys: "right" },
  Command { id: :slide(0, -1), label: "Slide it up", keys: "up" },
  Command { id: :slide(0, 1), label: "Slide it down", keys: "down" },
  Command { id: :press_or_lift, label: "Lift it, or put it back on the glass", keys: "f" },
  Command { id: :mark, label: "Mark, or stop marking", keys: "m" },
  Command { id: :recolor, label: "Change the colors", keys: "c" },
  Command { id: :hurry, label: "Hurry, or stop hurrying", keys: "h" },
  Command { id: :help, label: "Show this help", keys: "?" },
]

pub var tilt_degrees = 0
pub var bubbles: BubbleCount = usual_bubbles
pub var turns_choice = Turns.soon
pub var scenery = Scenery.dusk
pub var is_hurrying = false
pub var is_marking = false
pub var panel: HTMLElement? = none
var turns_by_hand = 0
var mark_wishes = List<MarkWish>()
var shows_help = false
var listener = shortcuts.Listener()

// How many turns have been asked for since the last call. Those to the left count as negative.
pub fn take_turns_by_hand() -> Int { replace(edit @turns_by_hand, 0) }

pub fn turn_over(is_clockwise: Bool) {
  @turns_by_hand += if is_clockwise { 1 } else { -1 }
}

// What has been asked of the marks since the last call, in order.
pub fn take_mark_wishes() -> List<MarkWish> { replace(edit @mark_wishes, []) }

pub fn tap_mark(x: Column) { @mark_wishes.push(:tap(x)) }

fn clear_marks() {
  @mark_wishes.push(:clear)
  status_line.show_refusal(none)
}

pub fn tilt_to(degrees: Int) {
  @tilt_degrees = degrees.clamp(-steepest_degrees, steepest_degrees)
}

pub fn press(event: KeyEvent) {
  // The listener ignores Shift for every sign but plus, which most keyboards need it for.
  typed = KeyEvent { ..event, shift: event.shift and event.key != "+" }
  action = @listener.press(typed, commands) else return
  if not event.repeat or repeats(action) { perform(action) }
}

// Whether it's done again and again while its key is held.
fn repeats(action: Action) -> Bool {
  action is :tilt_left | :tilt_right | :more_air | :less_air | :slide(_, _)
}

// A slider that has the focus needs the arrows for itself.
fn keep_arrows(event: KeyEvent) {
  if event.key.starts_with("Arrow") { event.stop_propagation() }
}

fn perform(action: Action) {
  match action {
    :turn_over => turn_over(true)
    :tilt_left => tilt_to(@tilt_degrees - 5)
    :tilt_right => tilt_to(@tilt_degrees + 5)
    :level => tilt_to(0)
    :more_air => @bubbles = min(@bubbles + 1, most_bubbles)
    :less_air => @bubbles = max(@bubbles - 1, fewest_bubbles)
    :slide(right, down) => pointer.slide_by_key(vec2(F32(right), F32(down)))
    :press_or_lift => pointer.press_or_lift_by_key()
    :mark => {
      @is_marking = not @is_marking
      pointer.withdraw()
    }
    :recolor => @scenery = Scenery.all[(Int(@scenery) + 1) % Scenery.all.size]
    :hurry => @is_hurrying = not @is_hurrying
    :help => @shows_help = true
  }
}

pub view Panel() {
  <footer on.mount={@panel = element}>
    <StatusLine/>
    <div class="controls">
      <button class="primary" on.click={perform(:turn_over)}>
        <Icon name={icons.rotate_cw}/>"Turn over"
      </button>
      <label>
        "Turns"
        <select value={edit @turns_choice}>
          for choice in Turns.all {
            <option value={choice.name}>{choice.label}</option>
          }
        </select>
      </label>
      <label>
        "Tilt"
        <input
          type="range"
          min={-steepest_degrees}
          max={steepest_degrees}
          value={edit @tilt_degrees}
          on.keydown={keep_arrows(event)}
        />
        <span class="reading" aria-hidden="true">"{@tilt_degrees}°"</span>
      </label>
      <label>
        "Air"
        <input
          type="range"
          min={fewest_bubbles}
          max={most_bubbles}
          value={edit @bubbles}
          on.keydown={keep_arrows(event)}
        />
        <span class="reading" aria-hidden="true">"{@bubbles} bubbles"</span>
      </label>
      <div class="marking">
        <button class="ghost" aria-pressed={@is_marking} on.click={perform(:mark)}>
          <Icon name={icons.map_pin}/>"Mark"
        </button>
        <button class="ghost" on.click={clear_marks()}>"Clear marks"</button>
      </div>
      <select aria-label="Colors" value={edit @scenery}>
        for choice in Scenery.all {
          <option value={choice.name}>{choice.label}</option>
        }
      </select>
      <button class="ghost" aria-pressed={@is_hurrying} on.click={perform(:hurry)}>
        <Icon name={icons.fast_forward}/>"Hurry"
      </button>
      <button class="ghost icon" aria-label="Help" on.click={perform(:help)}>
        <Icon name={icons.circle_question_mark}/>
      </button>
    </div>
  </footer>
  if @shows_help { <Help on.close={@shows_help = false}/> }
}

view Help(on.close) {
  <dialog.Dialog aria-label="Help" on.close={on.close()}>
    // Otherwise Close gets the focus, and a short window opens at the end.
    <h2 tabindex="-1" autofocus>"Sand Falling Through Bubbles"</h2>
    <p>"The bubbles hold the sand up, and a mountain grows under each gap between them."</p>
    <ul>
      <li>
        "Tap the row of bubbles to start a stream there, or drag through it to push them about."
      </li>
      <li>"Drag through the water to blow the light sand aside."</li>
      <li>"Drag the wooden frame to tilt it, and keep going to turn it over."</li>
      <li>
        "When it's turned over, your range joins those in the distance if half of the sand has "
        "fallen, or a peak is at least a third as high as the glass. "
        "It needs ten seconds to settle first."
      </li>
      <li>"Add air for fewer streams and taller peaks, or take some out to let the sand pour."</li>
      <li>
        "Press Mark, and tap the glass where you want a peak. The sand then pours at your marks. "
        "You can set four, and a tap on one removes it. With the keys, the arrows aim and F taps."
      </li>
      <li>
        "A dim pin is waiting for room, so take some air out. "
        "The frame won't turn itself over until you clear the marks."
      </li>
      <li>
        "Turns sets when the frame turns itself over. Soon is 20 seconds after a range is finished, "
        "and Never leaves it to you."
      </li>
      <li>
        "Choose a time, and it turns that long after its last turn, as an hourglass does. "
        "It always waits for the range to finish, and shows it for at least 20 seconds. "
        "Hurry speeds the clock up."
      </li>
    </ul>
    <shortcuts.Sheet commands={commands}/>
    <footer><button on.click={on.close()}>"Close"</button></footer>
  </dialog.Dialog>
}
