import test_tabs { css, role }
import ./support/games { four_woods_game, habit_game, hybrid_game, overlap_game }
import ./support/tabs { open_game, text_of }

with test_tabs

test "a new game has nothing to read or hear" {
  tab = open_game([])
  expect tab.is_visible("No brood has emerged yet.") and tab.is_disabled("Hear it all")
}

test "the ledger accounts for every brood, from the latest" {
  tab = open_game(overlap_game)
  expect tab.texts(css(".ledger tbody tr")) == [
    "1837 Orchard 1820 17 years 1,000 100 900 3,150",
    "1837 Orchard 1824 13 years 500 50 450 1,020",
    "1824 Orchard 1820 4 years 428 96 332 531",
    "1820 Orchard 1803 17 years 400 60 340 1,428",
  ]
  expect tab.is_visible("You have 4,170 eggs to invest")
  expect text_of(tab, "#record") == "1,350" and text_of(tab, "#nymphs") == "300"
}

test "the ledger and the report count all four woods" {
  tab = open_game(four_woods_game)
  expect tab.texts(css(".ledger tbody tr")) == [
    "1820 Orchard 1803 17 years 130 60 70 294",
    "1820 Willow Creek 1803 17 years 110 110 0 0",
    "1820 Hickory Ridge 1803 17 years 90 90 0 0",
    "1820 Old Forest 1803 17 years 70 70 0 0",
  ]
  expect tab.texts(css("#report span")) == [
    "A whisper: 400 emerged, 330 eaten, 70 survived.",
    "Orchard commission: missed with 70 of 150.",
  ]
}

test "hybrids are in the ledger too" {
  tab = open_game(hybrid_game)
  expect tab.texts(css(".ledger tbody tr"))[..4] == [
    "1853 Orchard 1837 16 years, hybrid 75 75 0 0",
    "1852 Orchard 1837 15 years, hybrid 150 60 90 342",
    "1851 Orchard 1837 14 years, hybrid 75 75 0 0",
    "1837 Orchard 1820 17 years 1,000 100 900 3,150",
  ]
}

test "the ledger sorts by a column's numbers, and a second press reverses it" {
  tab = open_game(habit_game(3))
  survived = css(".ledger tbody tr > :nth-child(7)")
  tab.click(role(:button, "Survived"))
  expect tab.texts(survived) == ["0", "340", "1,278", "3,510"]
  tab.click(role(:button, "Survived"))
  expect tab.texts(survived) == ["3,510", "1,278", "340", "0"]
}
