import test_tabs { css, open_tab }
import ./helpers { open_game, overlapping_generations }

with test_tabs

test "the rules open and close" {
  tab = open_tab("/")
  tab.click("Rules")
  expect tab.is_visible("Advice to a young investor")
  tab.click("Back to the woods")
  expect not tab.is_visible("Advice to a young investor")
}

test "the page fits a phone and a tablet" {
  tab = open_game(overlapping_generations())
  for width in [340, 390, 620, 820, 1150] {
    tab.resize(width, 800)
    expect not tab.overflows_horizontally(css("html"))
  }
}

test "random clicks and keys never break the page" {
  set_time_limit(120s)
  tab = open_game(overlapping_generations()[..each(0, 3)])
  tab.run_random_steps(60)
}
