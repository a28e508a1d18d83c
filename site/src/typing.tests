// The plan follows a number as it's typed, so a press that leaves its field does what it says.
import test_tabs { css, open_tab }
import ./support/games { journal_of }
import ./support/pointers { Pointer, open_busy_plan, press_once, scroll_to }
import ./support/tabs {
  bury_and_skip, eggs_shown, open_desk, open_game, open_phone, saved_in, saved_text, slider_of,
  snapshot, standings_in, text_of,
}

with test_tabs

test "the plan follows the keys, and a number that's only passed on the way takes no eggs" {
  tab = open_tab("/")
  tab.type("Eggs in Willow Creek", "100")
  expect tab.value("Eggs in Orchard") == "300"
  tab.press("0")
  expect tab.value("Eggs in Willow Creek") == "1000" and tab.value("Eggs in Orchard") == "0"

  (key, orchard, creek) = each(("backspace", "300", "100"), ("x", "400", "0"))
  tab.press(key)
  expect tab.value("Eggs in Orchard") == orchard
  tab.press("tab")
  tab.reload()
  expect tab.value("Eggs in Orchard") == orchard and tab.value("Eggs in Willow Creek") == creek
}

test "a number counts as it's typed, but is saved only once it's entered" {
  is_entered = each(false, true)
  tab = open_game([])
  tab.type("Eggs in Orchard", "210")
  expect tab.is_enabled("Bury 210 eggs")
  if is_entered { tab.press("enter") }
  tab.reload()
  expect tab.value("Eggs in Orchard") == if is_entered { "210" } else { "400" }
}

test "a number that's being typed isn't used for a game that another tab has changed" {
  tab = open_tab("/")
  tab.click("Add a cycle in Orchard")
  tab.type("Eggs in Orchard, cycle 2", "30")
  tab.store(:local, "journal", saved_text(["O 400/17"]))
  expect tab.is_enabled("Bury 1,428 eggs") and tab.value("Eggs in Orchard") == "1,428"
}

test "a number that's still in its field after another tab buries is entered in the new generation" {
  tab = open_game([])
  tab.type("Eggs in Willow Creek", "100")
  tab.store(:local, "journal", saved_text(["O 400/17"]))
  expect eggs_shown(tab) == ["1,428", "100", "0", "0"]
    and text_of(tab, ".wood.used h3") == "Orchard"
  tab.press("tab")
  expect eggs_shown(tab) == ["1,328", "100", "0", "0"]
}

test "a number that's still being typed counts when the eggs are buried" {
  tab = open_game([])
  tab.type("Eggs in Orchard", "100")
  bury_and_skip(tab)
  expect tab.is_visible("You have 168 eggs to invest")
}

test "one click on Add a cycle takes the number that was typed, and splits it" {
  tab = open_desk([])
  tab.type("Eggs in Orchard", "210")
  press_once(tab, "Add a cycle in Orchard")
  expect tab.count("Eggs in Orchard, cycle 2") == 1
  expect tab.value("Eggs in Orchard") == "105" and tab.value("Eggs in Orchard, cycle 2") == "105"
}

test "one tap on the lower half of Bury buries the number that was typed" {
  tab = open_phone([])
  tab.type("Eggs in Orchard", "210")
  bury = css("#bury")
  scroll_to(tab, bury)
  box = tab.bounding_box(bury)
  tab.finger_down(bury, box.width / 2.0, box.height / 2.0 + each(5.0, 10.0, 15.0))
  tab.finger_up()
  expect tab.is_visible("Skip")
  tab.click("Skip")
  expect saved_in(tab) == journal_of(["O 210/17"])
  expect standings_in(tab)[0] == "Met with 150"
}

// Each number here changes how much the page has to say: the first makes every wood offer spare
// eggs, and the second takes the last of them.
test "a press after typing does just what it would have done after Enter" {
  set_time_limit(120s)
  pointer = each(Pointer.all)
  (typed, control) = each(
    ("7", "Add a cycle in Willow Creek"),
    ("7", "Add spare eggs to Orchard, cycle 2"),
    ("7", slider_of(:orchard)),
    ("7", "5 years in Orchard, cycle 2"),
    ("7", "Change every wood's term together"),
    ("9999", "Remove Orchard, cycle 2"),
    ("9999", slider_of(:forest)),
    ("9999", "Add a cycle in Orchard"),
    ("9999", "Take back"),
    ("9999", "Let it ride"),
  )
  outcomes = [true, false].map(is_entered => {
    tab = open_busy_plan(pointer)
    tab.type("Eggs in Orchard", typed)
    if is_entered { tab.press("enter") }
    scroll_to(tab, control)
    before = snapshot(tab)
    press_once(tab, control, pointer: pointer)
    pressed = snapshot(tab)
    expect pressed != before
    tab.store(:local, "draft", none)
    tab.store(:local, "are_terms_linked", none)
    tab.close()
    pressed
  })

  expect outcomes[1] == outcomes[0]
}

test "whatever was typed, leaving the field moves no control and changes no button's words" {
  set_time_limit(120s)
  tab = open_busy_plan(each(Pointer.all))
  for field in ["Eggs in Orchard, cycle 2", "Eggs in Old Forest"] {
    for typed in ["0", "1", "617", "99999", "-5", "1,000", "", "1.5"] {
      tab.type(field, typed)
      controls = css("main button, main input")
      before = (tab.bounding_boxes(controls), tab.texts(controls))
      tab.press("enter")
      expect (tab.bounding_boxes(controls), tab.texts(controls)) == before
    }
  }
}
