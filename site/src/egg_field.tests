// What an egg field reads, and that however it's left, it shows the eggs that its cycle will bury.
import test_tabs { BrowserTab, css, open_tab, role }
import ./support/games { clutches, perfect_game }
import ./support/pointers { Pointer, press_once, scroll_to, scrolled, touch }
import ./support/tabs {
  bury_and_skip, eggs_shown, open_game, open_phone, saved_in, slide_to, slider_of,
}
import ./woods { Wood }

with test_tabs

test "an egg field shows commas, and takes a number with or without them" {
  tab = open_game(perfect_game[..27])
  expect tab.value("Eggs in Old Forest") == "1,800,000"
  expect not tab.overflows_horizontally("Eggs in Old Forest")
  for (typed, kept) in [
    ("1195135", "1,195,135"),
    ("1,195,134", "1,195,134"),
    (" 1,195,13 ", "119,513"),
    ("１２００", "1,200"),
    (",", "1,200"),
    ("1.5", "1,200"),
  ] {
    tab.type("Eggs in Old Forest", typed)
    tab.press("tab")
    expect tab.value("Eggs in Old Forest") == kept
    expect tab.value(slider_of(:forest)) == kept.replace(",", "")
  }

  expect tab.has_text(role(:alert), "This isn't valid.")
}

test "a number that's too large, negative or not a number leaves a plan that can be buried" {
  tab = open_tab("/")
  for (typed, kept) in [("9999", "400"), ("many", "400"), ("", "400"), ("-5", "0")] {
    tab.type("Eggs in Orchard", typed)
    tab.press("tab")
    expect tab.value("Eggs in Orchard") == kept
  }

  expect tab.is_disabled("Bury 0 eggs")
}

// Habit's plan has 3,750 eggs in the Orchard, which is full, and 1,617 in Willow Creek.
fn open_1837() -> BrowserTab { open_phone(["O 400/17", "O 1,428/17"]) }

fn empty(tab: BrowserTab, field: Str) {
  tab.press_in(field, "ctrl+a")
  tab.press("backspace")
}

fn tap_slider(tab: BrowserTab, wood: Wood, along: F64) {
  scroll_to(tab, slider_of(wood))
  touch(tab, slider_of(wood), along, [])
  tab.finger_up()
}

// The finger stays down.
fn drag_creek_to_nothing(tab: BrowserTab) {
  scroll_to(tab, slider_of(:creek))
  thumb = 1617.0 / 5367.0
  across = thumb * tab.bounding_box(slider_of(:creek)).width
  touch(tab, slider_of(:creek), thumb, [(-across / 2.0, 0.0), (-across, 0.0)])
}

fn notices(tab: BrowserTab) -> List<Text> {
  tab.texts(role(:alert)).map(it => it.replace("Dismiss", "").trim())
}

test "a blank field gets its eggs back, with no notice, when a finger works another slider" {
  tab = open_1837()
  empty(tab, "Eggs in Orchard")
  match each("tap", "drag") {
    "tap" => tap_slider(tab, :creek, 0.0)
    else => {
      drag_creek_to_nothing(tab)
      tab.finger_up()
    }
  }

  expect eggs_shown(tab) == ["3,750", "0", "0", "0"]
  expect notices(tab).is_empty() and tab.is_enabled("Bury 3,750 eggs")
}

test "unreadable text gives way, with a notice, to a tap that leaves its own slider where it was" {
  tab = open_1837()
  tab.type("Eggs in Orchard", "1.5")
  tap_slider(tab, :orchard, 1.0)
  expect eggs_shown(tab) == ["3,750", "1,617", "0", "0"]
  expect notices(tab) == ["Eggs in Orchard: This isn't valid."]
}

test "a second cycle's blank field gets back the eggs that Bury then buries" {
  tab = open_1837()
  tab.click("Add a cycle in Orchard")
  empty(tab, "Eggs in Orchard, cycle 2")
  tap_slider(tab, :creek, 0.0)
  expect tab.value("Eggs in Orchard") == "1,875"
  expect tab.value("Eggs in Orchard, cycle 2") == "1,875"
  bury_and_skip(tab)
  expect saved_in(tab).generations[2] == clutches("O 1,875/17; O 1,875/16")
}

test "a number is entered when a finger taps another slider" {
  (typed, kept) = each(("1000", "1,000"), ("9999", "3,750"))
  tab = open_1837()
  tab.type("Eggs in Orchard", typed)
  tap_slider(tab, :creek, 0.0)
  expect eggs_shown(tab) == [kept, "0", "0", "0"]
}

test "a scroll from a slider doesn't leave a field, so typing goes on" {
  tab = open_1837()
  empty(tab, "Eggs in Orchard")
  scroll_to(tab, slider_of(:creek))
  before = scrolled(tab)
  touch(tab, slider_of(:creek), 0.5, [(0.0, -150.0)])
  tab.finger_up()
  expect scrolled(tab) - before > 100.0
  expect tab.value("Eggs in Orchard") == "" and tab.is_focused("Eggs in Orchard")
  for key in ["2", "1", "0"] { tab.press(key) }

  expect tab.is_enabled("Bury 1,827 eggs")
}

test "text that's spoiled after Enter goes back to the number that was entered" {
  tab = open_phone([])
  tab.type("Eggs in Orchard", "7")
  tab.press("enter")
  tab.press("x")
  expect tab.value("Eggs in Orchard") == "7x"
  tap_slider(tab, :ridge, 0.5)
  expect tab.value("Eggs in Orchard") == "7"
  expect 190 <= (tab.value("Eggs in Hickory Ridge").to_int() else 0) <= 210
}

type Exit =
  | tab_key
  | click_on_slider
  | tap_on_slider
  | drag_of_slider
  | tap_on_own_slider
  | tap_that_takes_its_eggs
  | tap_that_moves_no_slider
  | tap_on_column
  | tap_on_button
  | tap_on_text

// A dragging finger stays down, since the field mustn't wait for it to lift.
fn leave_orchard(tab: BrowserTab, exit: Exit) {
  match exit {
    :tab_key => tab.press("tab")
    :click_on_slider => {
      scroll_to(tab, slider_of(:creek))
      tab.point_at(slider_of(:creek), 4.0, 8.0)
      tab.pointer_down()
      tab.pointer_up()
    }
    :tap_on_slider => tap_slider(tab, :creek, 0.0)
    :drag_of_slider => drag_creek_to_nothing(tab)
    :tap_on_own_slider => tap_slider(tab, :orchard, 0.0)
    :tap_that_takes_its_eggs => tap_slider(tab, :ridge, 1.0)
    :tap_that_moves_no_slider => tap_slider(tab, :ridge, 0.0)
    :tap_on_column => tab.tap("17 years in Orchard")
    :tap_on_button => tab.tap("Sound")
    :tap_on_text => tab.tap(css("#plan-orchard .forecast"))
  }
}

// The keys that replace the Orchard's 3,750, the eggs that they leave it, and whether they end in
// text that deserves the notice.
const entries: List<(Text, Int, Bool)> = [
  ("backspace", 3750, false),
  ("1 . 5", 3750, true),
  ("2 0 0 0", 2000, false),
  ("9 9 9 9", 3750, false),
  ("x enter", 3750, true),
  ("2 0 0 0 enter x", 2000, true),
  ("2 0 0 0 enter ctrl+a backspace", 2000, false),
  ("backspace enter 2 0 0 0", 2000, false),
]

test "whatever is typed and however it's left, the fields show the plan, with any notice that's due" {
  set_time_limit(120s)
  exit = each(Exit.all)
  tab = open_1837()
  for (keys, kept, is_unreadable) in entries {
    tab.press_in("Eggs in Orchard", "ctrl+a")
    for key in keys.split(' ') { tab.press(key) }

    leave_orchard(tab, exit)
    eggs: List<Int> = match exit {
      :click_on_slider | :tap_on_slider | :drag_of_slider => [kept, 0, 0, 0]
      :tap_on_own_slider => [0, 1617, 0, 0]
      :tap_that_takes_its_eggs => [0, 0, 5367, 0]
      else => [kept, 1617, 0, 0]
    }

    expect not tab.is_focused("Eggs in Orchard")
    expect eggs_shown(tab) == eggs.map(it => it.with_commas())
    expect tab.is_enabled("Bury {eggs.sum().with_commas()} eggs")
    expect notices(tab) == if is_unreadable { ["Eggs in Orchard: This isn't valid."] } else { [] }

    if exit == :drag_of_slider { tab.finger_up() }

    // For a moment after a tap, a click would go through the notice.
    if is_unreadable { tab.press_in("Dismiss", "enter") }
    for (wood, by_habit) in [(Wood.ridge, 0), (Wood.orchard, 3750), (Wood.creek, 1617)] {
      slide_to(tab, wood, by_habit)
    }
  }
}

test "a drag that takes a field's eggs leaves it showing them, with no notice that's out of date" {
  tab = open_1837()
  tab.type("Eggs in Orchard", each("", "1.5", "9999"))
  scroll_to(tab, slider_of(:orchard))
  across = tab.bounding_box(slider_of(:orchard)).width
  touch(tab, slider_of(:orchard), 1.0, [(-across / 2.0, 0.0), (-across, 0.0)])
  tab.finger_up()
  expect eggs_shown(tab) == ["0", "1,617", "0", "0"] and notices(tab).is_empty()
}

test "a finger on a slider doesn't choose again the column that has the focus" {
  tab = open_1837()
  tab.click("Change every wood's term together")
  tab.click("7 years in Orchard")
  tab.click("Change every wood's term together")
  tab.focus("7 years in Orchard")
  tap_slider(tab, :creek, 0.0)
  expect eggs_shown(tab) == ["3,750", "0", "0", "0"] and tab.is_checked("17 years in Willow Creek")
}

test "the notice of an unreadable number doesn't take the press that brings it up" {
  pointer = each(Pointer.all)
  tab = open_phone([])
  tab.type("Eggs in Orchard", "1.5")
  column = each("9 years in Orchard", "15 years in Orchard")
  scroll_to(tab, column, top: 705.0)
  press_once(tab, column, pointer: pointer)
  expect tab.is_checked(column) and tab.value("Eggs in Orchard") == "400"
}

test "a tap on a wood's name leaves its field, and chooses no term" {
  tab = open_phone([])
  tab.type("Eggs in Orchard", "1.5")
  name = css("#plan-orchard h3")
  scroll_to(tab, name)
  press_once(tab, name, pointer: :finger)
  expect tab.is_checked("17 years in Orchard") and tab.value("Eggs in Orchard") == "400"
}
