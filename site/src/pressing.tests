// One press on a control does what it says, whatever was typed or pointed at before.
import test_tabs { BrowserTab, css }
import ./helpers { burials, open_desk, open_phone, saved_in, scroll_to, standings_in }

with test_tabs

// Clicks whatever is where the target's middle is now, even if the target then moves.
fn click_once(tab: BrowserTab, target: Str) {
  box = tab.bounding_box(target)
  tab.point_at(target, box.width / 2.0, box.height / 2.0)
  tab.pointer_down()
  tab.pointer_up()
}

test "one click on Add a cycle takes the number that was typed, and splits it" {
  tab = open_desk([])
  tab.type("Eggs in Orchard", "210")
  click_once(tab, "Add a cycle in Orchard")
  expect tab.count("Eggs in Orchard, cycle 2") == 1
  expect tab.value("Eggs in Orchard") == "105" and tab.value("Eggs in Orchard, cycle 2") == "105"
}

test "one tap on the lower half of Bury buries the number that was typed" {
  tab = open_phone([])
  tab.type("Eggs in Orchard", "210")
  bury = css("#bury")
  scroll_to(tab, bury)
  box = tab.bounding_box(bury)
  tab.finger_down(bury, box.width / 2.0, box.height / 2.0 + each(5.0, 10.0, 15.0))
  tab.finger_up()
  expect tab.is_visible("Skip")
  tab.click("Skip")
  expect saved_in(tab).generations == burials(["O 210/17"])
  expect standings_in(tab)[0] == "Met with 150"
}
