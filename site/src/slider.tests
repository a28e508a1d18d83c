// A finger on a slider may be scrolling the page, or working the slider.
import test_tabs { BrowserTab, css }
import ./support/pointers { open_busy_plan, scroll_to, scrolled, touch }
import ./support/tabs { eggs_shown, open_phone, slider_of, snapshot, text_of }
import ./woods { Wood }

with test_tabs

test "a swipe up or down from a slider's middle or its thumb scrolls, and moves no eggs" {
  set_time_limit(120s)
  wood = each(Wood.all)
  tab = open_phone([])
  scroll_to(tab, slider_of(wood))
  for along in [0.5, if wood == :orchard { 1.0 } else { 0.0 }] {
    for down in [-150.0, 150.0] {
      before = scrolled(tab)
      touch(tab, slider_of(wood), along, [(0.0, down)])
      tab.finger_up()
      expect (scrolled(tab) - before + down).abs() < 50.0
      expect eggs_shown(tab) == ["400", "0", "0", "0"]
    }
  }

  tab.reload()
  expect eggs_shown(tab) == ["400", "0", "0", "0"] and tab.is_checked("17 years in Orchard")
  expect text_of(tab, "#payout") == "This plan returns 1,428"
}

test "no scroll changes a plan, even for a moment, wherever it starts and however it wanders" {
  set_time_limit(120s)

  // The Orchard is full and has two cycles, so its eggs have nowhere to come from but the others.
  tab = open_busy_plan(:finger)
  before = snapshot(tab)

  start = each(
    slider_of(:ridge),
    slider_of(:orchard, cycle: 2),
    "Eggs in Willow Creek",
    "9 years in Willow Creek",
    "Add a cycle in Orchard",
    "Add spare eggs to Willow Creek",
    "Remove Orchard, cycle 2",
    "Change every wood's term together",
    css("#bury"),
  )
  inward = if tab.bounding_box(start).x < 195.0 { 1.0 } else { -1.0 }
  paths: List<List<(F64, F64)>> = [
    [(0.0, -40.0)],
    [(60.0, 70.0)],
    [(64.0, -64.0)],                // This is exactly diagonal.
    [(9.0, 0.0), (9.0, 90.0)],      // This wobbles first.
    [(0.0, -60.0), (70.0, -60.0)],  // This turns sideways.
    [(0.0, 60.0), (0.0, 0.0)],      // This comes back to where it began.
  ]
  for path in paths {
    scroll_to(tab, start)
    touch(tab, start, 0.75, path.map(((across, down)) => (inward * across, down)))
    expect snapshot(tab) == before
    tab.finger_up()
    expect snapshot(tab) == before
  }
}

fn is_about_half(tab: BrowserTab, wood: Wood) -> Bool {
  eggs = tab.value("Eggs in {wood.title}")
  eggs == tab.value(slider_of(wood)) and 190 <= (eggs.to_int() else 0) <= 210
}

test "the plan follows a finger that drags a thumb sideways" {
  tab = open_phone([])
  scroll_to(tab, slider_of(:orchard))
  touch(tab, slider_of(:orchard), 1.0, [
    (8.0 - tab.bounding_box(slider_of(:orchard)).width / 2.0, 0.0),
  ])
  expect is_about_half(tab, :orchard)
  tab.finger_up()
  expect is_about_half(tab, :orchard)
}

test "a tap, the mouse and the keys work a slider, even just after a scroll from it" {
  tab = open_phone([])
  scroll_to(tab, slider_of(:forest))
  if each(false, true) {
    touch(tab, slider_of(:forest), 0.5, [(0.0, -100.0)])
    tab.finger_up()
  }

  slider = slider_of(:forest)
  match each("tap", "click", "keys") {
    "tap" => tab.tap(slider)
    "click" => tab.click(slider)
    else => for _ in 0..5 { tab.press_in(slider, "pageup") }
  }

  expect is_about_half(tab, :forest) and is_about_half(tab, :orchard)
}
