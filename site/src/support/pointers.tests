// Fingers and the mouse, for tests in which it matters just where they land.
import test_tabs { BrowserTab, css }
import ./tabs { open_desk, open_phone, slide_to }

pub type Pointer = mouse | finger

// Presses whatever is where the target's middle is now, even if the target then moves.
pub fn press_once(tab: BrowserTab, target: Str, pointer: Pointer = :mouse) {
  box = tab.bounding_box(target)
  (x, y) = (box.width / 2.0, box.height / 2.0)
  match pointer {
    :mouse => {
      tab.point_at(target, x, y)
      tab.pointer_down()
      tab.pointer_up()
    }
    :finger => {
      tab.finger_down(target, x, y)
      tab.finger_up()
    }
  }
}

// Puts a finger `along` the target, from 0 to 1, and moves it to each of these offsets in turn.
// They're measured on the screen, so they allow for how far the target has scrolled.
pub fn touch(tab: BrowserTab, target: Str, along: F64, path: [(F64, F64)]) {
  box = tab.bounding_box(target)
  (x, y) = (8.0 + along * (box.width - 16.0), box.height / 2.0)
  tab.finger_down(target, x, y)
  for (right, down) in path {
    tab.finger_move(target, x + right, y + down + box.y - tab.bounding_box(target).y)
  }
}

// Scrolls until the target's top is this far down the window, or as near to that as it can be.
pub fn scroll_to(tab: BrowserTab, target: Str, top: F64 = 400.0) {
  tab.scroll_by(target, 0.0, 0.0)  // This brings it into view.
  tab.scroll_by(target, 0.0, tab.bounding_box(target).y - top)
}

pub fn scrolled(tab: BrowserTab) -> F64 { -tab.bounding_box(css("main")).y }

// It's 1837. The Orchard has two cycles of 1,875, Willow Creek has 1,000, and 617 eggs are spare.
pub fn open_busy_plan(pointer: Pointer) -> BrowserTab {
  game: List<Text> = ["O 400/17", "O 1,428/17"]
  tab = if pointer == :mouse { open_desk(game) } else { open_phone(game) }
  tab.click("Add a cycle in Orchard")
  slide_to(tab, :creek, 1000)
  tab
}
