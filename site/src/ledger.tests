import test_tabs { css }
import ./helpers { open_game, overlapping_generations, text_of }

with test_tabs

test "a new game has nothing to read or hear" {
  tab = open_game([])
  expect tab.is_visible("No brood has emerged yet.") and tab.is_disabled("Hear it all")
}

test "the ledger accounts for every brood, from the latest" {
  tab = open_game(overlapping_generations())
  expect tab.texts(css("tbody tr")) == [
    "1837 Orchard 1820 17 years 1,000 100 900 3,150",
    "1837 Orchard 1824 13 years 500 50 450 1,020",
    "1824 Orchard 1820 4 years 428 96 332 531",
    "1820 Orchard 1803 17 years 400 60 340 1,428",
  ]
  expect tab.is_visible("You have 4,170 eggs to invest")
  expect text_of(tab, "#record") == "1,350" and text_of(tab, "#nymphs") == "300"
}

test "the waveform has a burst for each summer, and a dot for each brood to come" {
  tab = open_game(overlapping_generations())
  expect tab.count(css(".survived")) == 3 and tab.count(css(".due")) == 3
  expect tab.attribute(css(".track g + .due"), "d") == "M1851 0h0"
  for (part, reach) in [("emerged", "4.9"), ("survived", "4.7")] {
    path = tab.attribute(css(".track g:first-of-type .{part}"), "d") else ""
    expect path.starts_with("M1817 0Q1820 0 1820 -{reach}Q")
  }
}
