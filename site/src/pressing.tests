// One press on a control does what it says, whatever was typed or pointed at before.
import test_tabs { BrowserTab, css, role, wait }
import ./support/games { journal_of }
import ./support/pointers { Pointer, open_busy_plan, press_once, scroll_to }
import ./support/tabs {
  open_desk, open_phone, saved_in, slide_to, slider_of, snapshot, standings_in,
}

with test_tabs

test "one click on Add a cycle takes the number that was typed, and splits it" {
  tab = open_desk([])
  tab.type("Eggs in Orchard", "210")
  press_once(tab, "Add a cycle in Orchard")
  expect tab.count("Eggs in Orchard, cycle 2") == 1
  expect tab.value("Eggs in Orchard") == "105" and tab.value("Eggs in Orchard, cycle 2") == "105"
}

test "one tap on the lower half of Bury buries the number that was typed" {
  tab = open_phone([])
  tab.type("Eggs in Orchard", "210")
  bury = css("#bury")
  scroll_to(tab, bury)
  box = tab.bounding_box(bury)
  tab.finger_down(bury, box.width / 2.0, box.height / 2.0 + each(5.0, 10.0, 15.0))
  tab.finger_up()
  expect tab.is_visible("Skip")
  tab.click("Skip")
  expect saved_in(tab) == journal_of(["O 210/17"])
  expect standings_in(tab)[0] == "Met with 150"
}

// Each number here changes how much the page has to say: the first makes every wood offer spare
// eggs, and the second takes the last of them.
test "a press after typing does just what it would have done after Enter" {
  set_time_limit(120s)
  pointer = each(Pointer.all)
  (typed, control) = each(
    ("7", "Add a cycle in Willow Creek"),
    ("7", "Add spare eggs to Orchard, cycle 2"),
    ("7", slider_of(:orchard)),
    ("7", "5 years in Orchard, cycle 2"),
    ("7", "Change every wood's term together"),
    ("9999", "Remove Orchard, cycle 2"),
    ("9999", slider_of(:forest)),
    ("9999", "Add a cycle in Orchard"),
    ("9999", "Take back"),
    ("9999", "Let it ride"),
  )
  outcomes = [true, false].map(is_entered => {
    tab = open_busy_plan(pointer)
    tab.type("Eggs in Orchard", typed)
    if is_entered { tab.press("enter") }
    scroll_to(tab, control)
    before = snapshot(tab)
    press_once(tab, control, pointer: pointer)
    pressed = snapshot(tab)
    expect pressed != before
    tab.store(:local, "draft", none)
    tab.store(:local, "are_terms_linked", none)
    tab.close()
    pressed
  })

  expect outcomes[1] == outcomes[0]
}

test "whatever was typed, leaving the field moves no control and changes no button's words" {
  set_time_limit(120s)
  tab = open_busy_plan(each(Pointer.all))
  for field in ["Eggs in Orchard, cycle 2", "Eggs in Old Forest"] {
    for typed in ["0", "1", "617", "99999", "-5", "1,000", "", "1.5"] {
      tab.type(field, typed)
      controls = css("main button, main input")
      before = (tab.bounding_boxes(controls), tab.texts(controls))
      tab.press("enter")
      expect (tab.bounding_boxes(controls), tab.texts(controls)) == before
    }
  }
}

test "the notice of an unreadable number doesn't take the press that brings it up" {
  pointer = each(Pointer.all)
  tab = open_phone([])
  tab.type("Eggs in Orchard", "1.5")
  column = each("9 years in Orchard", "15 years in Orchard")
  scroll_to(tab, column, top: 705.0)
  press_once(tab, column, pointer: pointer)
  expect tab.is_checked(column) and tab.value("Eggs in Orchard") == "400"
}

fn rest_on(tab: BrowserTab, target: Str) {
  tab.hover(target)
  wait(1s)
  expect tab.is_visible(role(:tooltip))
}

// Moves to a point of the window. If it were sent to a control, a test would get round any tip.
fn move_to(tab: BrowserTab, x: F64, y: F64) {
  page = tab.bounding_box(css("body"))
  tab.point_at(css("body"), x - page.x, y - page.y)
}

test "a click on the egg field reaches it from under a column's tip" {
  tab = open_desk([])
  rest_on(tab, "13 years in Orchard")
  (column, field) = (tab.bounding_box("13 years in Orchard"), tab.bounding_box("Eggs in Orchard"))
  move_to(tab, column.x + column.width / 2.0, field.y + field.height / 2.0)
  tab.pointer_down()
  tab.pointer_up()
  expect tab.is_focused("Eggs in Orchard")
}

test "a drag of the slider's thumb reaches it from under a column's tip" {
  tab = open_desk([])
  rest_on(tab, "11 years in Orchard")
  slider = tab.bounding_box(slider_of(:orchard))
  move_to(tab, slider.x + slider.width - 8.0, slider.y + slider.height / 2.0)
  tab.pointer_down()
  move_to(tab, slider.x + slider.width / 2.0, slider.y + slider.height / 2.0)
  tab.pointer_up()
  expect 190 <= (tab.value("Eggs in Orchard").to_int() else 0) <= 210
}

test "no part of any tip comes between the pointer and the page" {
  set_time_limit(120s)
  tab = open_desk(["O 400/17", "O 1,428/17"])
  tab.resize(each(1400, 600), 1000)
  tips = [
    "1 year in Orchard",
    "17 years in Old Forest",
    "Let it ride",
    css(".track g:first-of-type"),
  ]

  // These are one of each kind that the page has.
  expect tab.count(css("[data-tip]:not(.term input, .ride, .track g)")) == 0
  for target in tips {
    // If the pointer came while the page was still scrolling, its tip might not show.
    scroll_to(tab, target)
    move_to(tab, 1.0, 1.0)
    for (across, down) in [(0.05, 0.1), (0.5, 0.5), (0.95, 0.9)] {
      rest_on(tab, target)
      tip = tab.bounding_box(css(".floating-panel"))
      move_to(tab, tip.x + across * tip.width, tip.y + down * tip.height)
      expect tab.count(css(".floating-panel:hover")) == 0
    }
  }
}

test "one press on Add spare eggs adds them, with another cycle's chart just below it" {
  pointer = each(Pointer.all)
  tab = open_busy_plan(pointer)
  slide_to(tab, :orchard, 100)
  scroll_to(tab, "Add spare eggs to Orchard")
  press_once(tab, "Add spare eggs to Orchard", pointer: pointer)
  expect tab.is_checked("16 years in Orchard, cycle 2") and tab.value("Eggs in Orchard") == "1,875"
}

test "a tap on a wood's name leaves its field, and chooses no term" {
  tab = open_phone([])
  tab.type("Eggs in Orchard", "1.5")
  name = css("#plan-orchard h3")
  scroll_to(tab, name)
  press_once(tab, name, pointer: :finger)
  expect tab.is_checked("17 years in Orchard") and tab.value("Eggs in Orchard") == "400"
}

test "the pointer is on just what it seems to be on, all over a plan of tall and short bars" {
  set_time_limit(120s)
  tab = open_busy_plan(:mouse)
  tab.resize(each(1400, 390), 3000)
  tab.click("Add a cycle in Orchard")
  slide_to(tab, :orchard, 100)
  wait(1s)
  parts = ":is(.wood header, .picker, .eggs input, .forecast, .planner button, .planner footer)"
  for box in tab.bounding_boxes(css(parts)) {
    for down in [0.2, 0.8] {
      move_to(tab, box.x + box.width / 2.0, box.y + down * box.height)
      expect tab.bounding_boxes(css("{parts}:hover")) == [box]
    }
  }
}
