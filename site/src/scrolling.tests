// A finger on a slider may be scrolling the page, or working the slider.
import test_tabs { BrowserTab, css, wait }
import ./helpers { open_phone, text_of }
import ./woods { Wood }

with test_tabs

fn slider_of(wood: Wood) -> Text { "Share of the eggs for {wood.title}" }

fn eggs_shown(tab: BrowserTab) -> List<Text> { Wood.all.map(it => tab.value("Eggs in {it.title}")) }

// Puts a finger `along` the slider, from 0 to 1, and moves it to each of these offsets in turn.
fn touch(tab: BrowserTab, wood: Wood, along: F64, path: [(F64, F64)]) {
  slider = slider_of(wood)
  box = tab.bounding_box(slider)
  (x, y) = (8.0 + along * (box.width - 16.0), box.height / 2.0)
  tab.finger_down(slider, x, y)
  for (right, down) in path { tab.finger_move(slider, x + right, y + down) }
}

// Leaves room to scroll both ways, and returns how far the page has scrolled.
fn scroll_to(tab: BrowserTab, wood: Wood) -> F64 {
  tab.scroll_by(css("h1"), 0.0, tab.bounding_box(slider_of(wood)).y - 400.0)
  wait(1s)
  scrolled(tab)
}

fn scrolled(tab: BrowserTab) -> F64 { -tab.bounding_box(css("main")).y }

test "a swipe up or down from a slider's middle or its thumb scrolls, and moves no eggs" {
  set_time_limit(120s)
  wood = each(Wood.all)
  tab = open_phone([])
  _ = scroll_to(tab, wood)
  for along in [0.5, if wood == :orchard { 1.0 } else { 0.0 }] {
    for down in [-150.0, 150.0] {
      before = scrolled(tab)
      touch(tab, wood, along, [(0.0, down)])
      tab.finger_up()
      expect (scrolled(tab) - before + down).abs() < 50.0
      expect eggs_shown(tab) == ["400", "0", "0", "0"]
    }
  }

  tab.reload()
  expect eggs_shown(tab) == ["400", "0", "0", "0"] and tab.is_checked("17 years in Orchard")
  expect text_of(tab, "#payout") == "This plan returns 1,428"
}

fn is_about_half(tab: BrowserTab, wood: Wood) -> Bool {
  eggs = tab.value("Eggs in {wood.title}")
  eggs == tab.value(slider_of(wood)) and 190 <= (eggs.to_int() else 0) <= 210
}

test "the plan follows a finger that drags a thumb sideways" {
  tab = open_phone([])
  _ = scroll_to(tab, :orchard)
  touch(tab, :orchard, 1.0, [(8.0 - tab.bounding_box(slider_of(:orchard)).width / 2.0, 0.0)])
  expect is_about_half(tab, :orchard)
  tab.finger_up()
  expect is_about_half(tab, :orchard)
}

test "a tap, the mouse and the keys work a slider, even just after a scroll from it" {
  tab = open_phone([])
  _ = scroll_to(tab, :forest)
  if each(false, true) {
    touch(tab, :forest, 0.5, [(0.0, -100.0)])
    tab.finger_up()
  }

  slider = slider_of(:forest)
  match each("tap", "click", "keys") {
    "tap" => tab.tap(slider)
    "click" => tab.click(slider)
    else => for _ in 0..5 { tab.press_in(slider, "pageup") }
  }

  expect is_about_half(tab, :forest) and is_about_half(tab, :orchard)
}
