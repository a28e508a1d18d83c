import test_tabs { wait }
import ./support/games { overlap_game }
import ./support/tabs { bury_and_skip, open_game, slide_to, text_of }

with test_tabs

test "a new game asks first, and stops the years that are playing" {
  tab = open_game(overlap_game)
  tab.click("New game")
  tab.click("Cancel")
  expect text_of(tab, "#year") == "1837"
  tab.click("Let it ride")
  tab.click("New game")
  tab.click("Start again")
  wait(10s)
  expect text_of(tab, "#year") == "1803" and tab.is_enabled("Bury 400 eggs")
}

test "a new game has other birds, and trying again has the same" {
  tab = open_game([])
  first = text_of(tab, ".forecast")
  slide_to(tab, :forest, 400)
  bury_and_skip(tab)
  tab.click("Try the same woods again")
  tab.click("Start again")
  expect text_of(tab, ".forecast") == first
  tab.click("New game")
  expect text_of(tab, ".forecast") != first
}
