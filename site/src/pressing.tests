// A press reaches what it seems to be on, and no tip or unseen part of a chart takes it.
import test_tabs { BrowserTab, css, role, wait }
import ./support/pointers { Pointer, open_busy_plan, press_once, scroll_to }
import ./support/tabs { open_desk, slide_to, slider_of }

with test_tabs

fn rest_on(tab: BrowserTab, target: Str) {
  tab.hover(target)
  wait(1s)
  expect tab.is_visible(role(:tooltip))
}

// Moves to a point of the window. If it were sent to a control, a test would get round any tip.
fn move_to(tab: BrowserTab, x: F64, y: F64) {
  page = tab.bounding_box(css("body"))
  tab.point_at(css("body"), x - page.x, y - page.y)
}

test "a click on the egg field reaches it from under a column's tip" {
  tab = open_desk([])
  rest_on(tab, "13 years in Orchard")
  (column, field) = (tab.bounding_box("13 years in Orchard"), tab.bounding_box("Eggs in Orchard"))
  move_to(tab, column.x + column.width / 2.0, field.y + field.height / 2.0)
  tab.pointer_down()
  tab.pointer_up()
  expect tab.is_focused("Eggs in Orchard")
}

test "a drag of the slider's thumb reaches it from under a column's tip" {
  tab = open_desk([])
  rest_on(tab, "11 years in Orchard")
  slider = tab.bounding_box(slider_of(:orchard))
  move_to(tab, slider.x + slider.width - 8.0, slider.y + slider.height / 2.0)
  tab.pointer_down()
  move_to(tab, slider.x + slider.width / 2.0, slider.y + slider.height / 2.0)
  tab.pointer_up()
  expect 190 <= (tab.value("Eggs in Orchard").to_int() else 0) <= 210
}

test "no part of any tip comes between the pointer and the page" {
  set_time_limit(120s)
  tab = open_desk(["O 400/17", "O 1,428/17"])
  tab.resize(each(1400, 600), 1000)
  tips = [
    "1 year in Orchard",
    "17 years in Old Forest",
    "Let it ride",
    css(".track g:first-of-type"),
  ]

  // These are one of each kind that the page has.
  expect tab.count(css("[data-tip]:not(.term input, .ride, .track g)")) == 0
  for target in tips {
    // If the pointer came while the page was still scrolling, its tip might not show.
    scroll_to(tab, target)
    move_to(tab, 1.0, 1.0)
    for (across, down) in [(0.05, 0.1), (0.5, 0.5), (0.95, 0.9)] {
      rest_on(tab, target)
      tip = tab.bounding_box(css(".floating-panel"))
      move_to(tab, tip.x + across * tip.width, tip.y + down * tip.height)
      expect tab.count(css(".floating-panel:hover")) == 0
    }
  }
}

test "one press on Add spare eggs adds them, with another cycle's chart just below it" {
  pointer = each(Pointer.all)
  tab = open_busy_plan(pointer)
  slide_to(tab, :orchard, 100)
  scroll_to(tab, "Add spare eggs to Orchard")
  press_once(tab, "Add spare eggs to Orchard", pointer: pointer)
  expect tab.is_checked("16 years in Orchard, cycle 2") and tab.value("Eggs in Orchard") == "1,875"
}

test "the pointer is on just what it seems to be on, all over a plan of tall and short bars" {
  set_time_limit(120s)
  tab = open_busy_plan(:mouse)
  tab.resize(each(1400, 390), 3000)
  tab.click("Add a cycle in Orchard")
  slide_to(tab, :orchard, 100)
  wait(1s)
  parts = ":is(.wood header, .picker, .eggs input, .forecast, .planner button, .planner footer)"
  for box in tab.bounding_boxes(css(parts)) {
    for down in [0.2, 0.8] {
      move_to(tab, box.x + box.width / 2.0, box.y + down * box.height)
      expect tab.bounding_boxes(css("{parts}:hover")) == [box]
    }
  }
}
