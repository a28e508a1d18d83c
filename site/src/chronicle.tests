import test_tabs { css }
import ./support/games { habit_game, overlap_game }
import ./support/tabs { open_game }

with test_tabs

test "the waveform has a burst for each summer, and a dot for each brood to come" {
  tab = open_game(overlap_game)
  expect tab.count(css(".survived")) == 3 and tab.count(css(".due")) == 3
  expect tab.attribute(css(".track g + .due"), "d") == "M1851 0h0"
  for (part, reach) in [("emerged", "4.9"), ("survived", "4.7")] {
    path = tab.attribute(css(".track g:first-of-type .{part}"), "d") else ""
    expect path.starts_with("M1817 0Q1820 0 1820 -{reach}Q")
  }
}

test "a burst's tip adds up its summer's woods" {
  tab = open_game(habit_game(3))
  expect tab.attribute(css(".track g:last-of-type"), "data-tip") == "1854: 3,510 of 5,367 survived"
}

test "the timeline marks each commission, with a shape for how it stands" {
  tab = open_game(["O 400/17", "O 1,428/17", "O 900/17; O 540/13"])
  statuses = ["Met", "Met", "Open", "Open"]
  for at, title in ["1820 Orchard", "1850 Orchard", "1854 Orchard", "1891 Willow Creek"] {
    expect tab.attribute(css(".track li:nth-child({at + 1})"), "aria-label")
      == "{title}: {statuses[at]}"
  }

  expect tab.count(css(".track .mark-met")) == 2 and tab.count(css(".track .mark-open")) == 8
}

test "each of the timeline's marks is above its year, and on a phone none covers another" {
  tab = open_game([])
  tab.resize(each(340, 900), 800)
  marks = tab.bounding_boxes(css(".track li"))
  for at, stem in tab.bounding_boxes(css(".stem")) {
    mark = marks[at]
    expect (mark.x + mark.width / 2.0 - stem.x - stem.width / 2.0).abs() < 1.0
    expect marks[..at].all(it => it.x + it.width <= mark.x or (it.y - mark.y).abs() >= mark.height)
  }
}
