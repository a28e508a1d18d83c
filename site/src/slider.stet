// A slider that a finger can scroll past. The browser's own jumps to a finger as soon as it lands,
// before anyone can tell whether it has come to scroll.
import browser

// A finger that has gone this many pixels isn't tapping. A browser that's going to scroll has
// started by then.
const tap_reach = 16.0

// An undecided finger's `value` is what the slider will be set to, unless that finger scrolls.
type Finger = lifted | undecided(value: Int?) | sliding | scrolling

// `on.finger_start` comes once a finger has turned out to be working the slider, before its first
// `on.slide`.
pub view Slider(label: Str, amount: Int, most: Int, on.finger_start, on.slide: Int) {
  var finger = Finger.lifted
  var start = (0.0, 0.0)

  // A touch can't be canceled if the page is still gliding from a flick, and has come to stop it.
  fn land(touch: Event?) {
    @finger = if touch?.cancelable == false { :scrolling } else { :undecided(none) }
  }

  fn offer(wanted: Int) {
    match @finger {
      :lifted | :sliding => on.slide(wanted)
      :undecided(_) => @finger = :undecided(wanted)
      :scrolling => {}
    }
  }

  fn start_sliding() {
    :undecided(held) = @finger else return
    @finger = :sliding
    on.finger_start()
    if held is some(wanted) { on.slide(wanted) }
  }

  fn follow(x: F64, y: F64) {
    (across, down) = ((x - @start.0).abs(), (y - @start.1).abs())
    if @finger is not :undecided(_) or max(across, down) < tap_reach { return }
    if across > down { start_sliding() } else { @finger = :scrolling }
  }

  <input
    type="range"
    aria-label={label}
    min="0"
    max={most}
    value={amount}
    on.input={offer(value)}
    on.pointerdown={@start = (event.client_x, event.client_y)}
    on.touchstart={land(browser.event_of(event.handle))}
    on.pointermove={follow(event.client_x, event.client_y)}
    on.pointerup={start_sliding()}
    on.pointercancel={@finger = :scrolling}
    on.touchend={@finger = :lifted}
    on.touchcancel={@finger = :lifted}
  />
}
