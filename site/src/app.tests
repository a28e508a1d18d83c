import test_tabs { css, open_tab, role, wait }
import ./support/games { overlap_game }
import ./support/tabs { open_game, text_of }

with test_tabs

test "the first turn goes as README.md shows it" {
  tab = open_tab("/")
  forecast = "#plan-orchard .forecast"
  expect text_of(tab, forecast) == "1820: 60 eaten, 340 survive. They lay 4.2 each: 1,428 eggs."
  tab.click("3 years in Orchard")
  expect text_of(tab, forecast) == "1806: 240 eaten, 160 survive. They lay 1.4 each: 224 eggs."
  tab.click("17 years in Orchard")
  tab.click("Bury 400 eggs")
  wait(6s)
  expect text_of(tab, "#report").starts_with("A whisper: 400 emerged, 60 eaten, 340 survived.")
  expect tab.is_visible("You have 1,428 eggs to invest")
}

test "the rules open and close" {
  tab = open_tab("/")
  tab.click("Rules")
  expect tab.is_visible("Advice to a young investor")
  expect tab.has_text(css(".rules"), "from broods that you buried for 10 years or more")
  expect tab.has_text(css(".rules"), "three rising notes if it's met, or two falling notes")
  tab.click("Back to the woods")
  expect not tab.is_visible("Advice to a young investor")
}

test "the page fits a phone and a tablet" {
  tab = open_game(overlap_game)
  for width in [340, 390, 620, 820, 1150] {
    tab.resize(width, 800)
    expect not tab.overflows_horizontally(css("html"))
  }
}

test "random clicks and keys never break the page" {
  set_time_limit(120s)
  tab = open_game(overlap_game[..each(0, 3)])
  tab.run_random_steps(60)
}

// The waveform's tips are left out. They repeat each summer's report, which Hear it all shows.
test "each tip is on a control, and shows when Tab comes to it" {
  tab = open_game(overlap_game)
  expect tab.count(css("[data-tip]:not(button, input, .track g)")) == 0

  var shown = 0
  while not tab.is_focused("Save the chorus") {
    tab.press("tab")
    tip = tab.attribute(css(":focus"), "data-tip") else continue
    wait(1s)
    expect tab.texts(role(:tooltip)) == [tip]
    shown += 1
  }

  // That's Let it ride, and the four charts.
  expect shown == 5
}
