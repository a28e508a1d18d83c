// However an egg field is left, it then shows the eggs that its cycle will bury.
import test_tabs { BrowserTab, css, role }
import ./helpers { burials, eggs_shown, open_phone, saved_in, scroll_to, slider_of, touch }
import ./woods { Wood }

with test_tabs

// Habit's plan has 3,750 eggs in the Orchard, which is full, and 1,617 in Willow Creek.
fn open_1837() -> BrowserTab { open_phone(burials(["O 400/17", "O 1,428/17"])) }

fn empty(tab: BrowserTab, field: Str) {
  tab.press_in(field, "ctrl+a")
  tab.press("backspace")
}

fn tap_slider(tab: BrowserTab, wood: Wood, along: F64) {
  scroll_to(tab, slider_of(wood))
  touch(tab, slider_of(wood), along, [])
  tab.finger_up()
}

// The finger stays down.
fn drag_to_left_end(tab: BrowserTab, wood: Wood, from: F64) {
  scroll_to(tab, slider_of(wood))
  across = from * tab.bounding_box(slider_of(wood)).width
  touch(tab, slider_of(wood), from, [(-across / 2.0, 0.0), (-across, 0.0)])
}

fn notices(tab: BrowserTab) -> List<Text> {
  tab.texts(role(:alert)).map(it => it.replace("Dismiss", "").trim())
}

test "a blank field gets its eggs back, with no notice, when a finger works another slider" {
  tab = open_1837()
  empty(tab, "Eggs in Orchard")
  match each("tap", "drag") {
    "tap" => tap_slider(tab, :creek, 0.0)
    else => {
      drag_to_left_end(tab, :creek, 1617.0 / 5367.0)
      tab.finger_up()
    }
  }

  expect eggs_shown(tab) == ["3,750", "0", "0", "0"]
  expect notices(tab).is_empty() and tab.is_enabled("Bury 3,750 eggs")
}

test "unreadable text gives way, with a notice, to a tap that leaves its own slider where it was" {
  tab = open_1837()
  tab.type("Eggs in Orchard", "1.5")
  tap_slider(tab, :orchard, 1.0)
  expect eggs_shown(tab) == ["3,750", "1,617", "0", "0"]
  expect notices(tab) == ["Eggs in Orchard: This isn't valid."]
}

test "a second cycle's blank field gets back the eggs that Bury then buries" {
  tab = open_1837()
  tab.click("Add a cycle in Orchard")
  empty(tab, "Eggs in Orchard, cycle 2")
  tap_slider(tab, :creek, 0.0)
  expect tab.value("Eggs in Orchard") == "1,875"
  expect tab.value("Eggs in Orchard, cycle 2") == "1,875"
  helpers.bury_and_skip(tab)
  expect saved_in(tab).generations[2] == helpers.clutches("O 1,875/17; O 1,875/16")
}

test "a number is entered when a finger taps another slider" {
  (typed, kept) = each(("1000", "1,000"), ("9999", "3,750"))
  tab = open_1837()
  tab.type("Eggs in Orchard", typed)
  tap_slider(tab, :creek, 0.0)
  expect eggs_shown(tab) == [kept, "0", "0", "0"]
}

test "a scroll from a slider doesn't leave a field, so typing goes on" {
  tab = open_1837()
  empty(tab, "Eggs in Orchard")
  scroll_to(tab, slider_of(:creek))
  before = helpers.scrolled(tab)
  touch(tab, slider_of(:creek), 0.5, [(0.0, -150.0)])
  tab.finger_up()
  expect helpers.scrolled(tab) - before > 100.0
  expect tab.value("Eggs in Orchard") == "" and tab.is_focused("Eggs in Orchard")
  for key in ["2", "1", "0"] { tab.press(key) }

  expect tab.is_enabled("Bury 1,827 eggs")
}

test "text that's spoiled after Enter goes back to the number that was entered" {
  tab = open_phone([])
  tab.type("Eggs in Orchard", "7")
  tab.press("enter")
  tab.press("x")
  expect tab.value("Eggs in Orchard") == "7x"
  tap_slider(tab, :ridge, 0.5)
  expect tab.value("Eggs in Orchard") == "7"
  expect 190 <= (tab.value("Eggs in Hickory Ridge").to_int() else 0) <= 210
}
