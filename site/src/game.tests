import test_tabs
import ./support/games { overlap_game }
import ./support/tabs { bury_and_skip, open_game, slide_to, text_of }

with test_tabs

test "a fatal burial ends the game, and taking it back restores its plan" {
  tab = open_game([])
  expect tab.is_disabled("Take back")
  slide_to(tab, :forest, 400)
  tab.click("9 years in Old Forest")
  tab.click("Add a cycle in Old Forest")
  bury_and_skip(tab)
  expect tab.is_visible("The woods fell silent in 1820")
  expect text_of(tab, "#totals")
    == "Your dynasty sang for 2 summers in 17 years, and its best had 0 survivors."
  tab.click("Take back")
  expect text_of(tab, "#year") == "1803" and tab.is_checked("9 years in Old Forest")
  expect tab.value("Eggs in Orchard") == "0" and tab.value("Eggs in Old Forest, cycle 2") == "200"
}

test "a generation may bury nothing while older broods are underground" {
  tab = open_game(overlap_game[..2])
  slide_to(tab, :orchard, 0)
  bury_and_skip(tab)
  expect tab.is_visible("You have 3,570 eggs to invest")
}
