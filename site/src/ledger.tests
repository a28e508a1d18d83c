import test_tabs { becomes_true, css }
import ./support/games { four_woods_game, hybrid_game, overlap_game }
import ./support/tabs { open_game, text_of }

with test_tabs

test "a new game has nothing to read or hear" {
  tab = open_game([])
  expect tab.is_visible("No brood has emerged yet.") and tab.is_disabled("Hear it all")
}

test "the ledger accounts for every brood, from the latest" {
  tab = open_game(overlap_game)
  expect tab.texts(css(".ledger tbody tr")) == [
    "1837 Orchard 1820 17 years 1,000 100 900 3,150",
    "1837 Orchard 1824 13 years 500 50 450 1,020",
    "1824 Orchard 1820 4 years 428 96 332 531",
    "1820 Orchard 1803 17 years 400 60 340 1,428",
  ]
  expect tab.is_visible("You have 4,170 eggs to invest")
  expect text_of(tab, "#record") == "1,350" and text_of(tab, "#nymphs") == "300"
}

test "the ledger and the report count all four woods" {
  tab = open_game(four_woods_game)
  expect tab.texts(css(".ledger tbody tr")) == [
    "1820 Orchard 1803 17 years 130 60 70 294",
    "1820 Willow Creek 1803 17 years 110 110 0 0",
    "1820 Hickory Ridge 1803 17 years 90 90 0 0",
    "1820 Old Forest 1803 17 years 70 70 0 0",
  ]
  expect tab.texts(css("#report span")) == [
    "A whisper: 400 emerged, 330 eaten, 70 survived.",
    "Orchard commission: missed with 70 of 150.",
  ]
}

test "hybrids are in the ledger too" {
  tab = open_game(hybrid_game)
  expect tab.texts(css(".ledger tbody tr"))[..4] == [
    "1853 Orchard 1837 16 years, hybrid 75 75 0 0",
    "1852 Orchard 1837 15 years, hybrid 150 60 90 342",
    "1851 Orchard 1837 14 years, hybrid 75 75 0 0",
    "1837 Orchard 1820 17 years 1,000 100 900 3,150",
  ]
}

test "the waveform has a burst for each summer, and a dot for each brood to come" {
  tab = open_game(overlap_game)
  expect tab.count(css(".survived")) == 3 and tab.count(css(".due")) == 3
  expect tab.attribute(css(".track g + .due"), "d") == "M1851 0h0"
  for (part, reach) in [("emerged", "4.9"), ("survived", "4.7")] {
    path = tab.attribute(css(".track g:first-of-type .{part}"), "d") else ""
    expect path.starts_with("M1817 0Q1820 0 1820 -{reach}Q")
  }
}

test "the saved chorus is sixteen years of exact silence, and then a summer" {
  tab = open_game(overlap_game[..1])
  tab.click("Save the chorus")
  expect becomes_true(10s, () => tab.downloads().size == 1)
  file = tab.downloads()[0]
  expect file.name == "cicadas-1803-1820.wav" and file.body.starts_with("RIFF")
  expect file.body.le32(40) == u32(file.body.size - 44)

  // A silent year has 7,040 samples in each of two channels, of two bytes each.
  summer_start = 44 + 16 * 7040 * 4
  expect file.body[44..summer_start].all(it => it == 0)
  expect file.body[summer_start..summer_start + 20_000].any(it => it != 0)
}

test "the timeline marks each commission, with a shape for how it stands" {
  tab = open_game(["O 400/17", "O 1,428/17", "O 900/17; O 540/13"])
  statuses = ["Met", "Met", "Open", "Open"]
  for at, title in ["1820 Orchard", "1850 Orchard", "1854 Orchard", "1891 Willow Creek"] {
    expect tab.attribute(css(".track li:nth-child({at + 1})"), "aria-label")
      == "{title}: {statuses[at]}"
  }

  expect tab.count(css(".track .mark-met")) == 2 and tab.count(css(".track .mark-open")) == 8
}

test "each of the timeline's marks is above its year, and on a phone none covers another" {
  tab = open_game([])
  tab.resize(each(340, 900), 800)
  marks = tab.bounding_boxes(css(".track li"))
  for at, stem in tab.bounding_boxes(css(".stem")) {
    mark = marks[at]
    expect (mark.x + mark.width / 2.0 - stem.x - stem.width / 2.0).abs() < 1.0
    expect marks[..at].all(it => it.x + it.width <= mark.x or (it.y - mark.y).abs() >= mark.height)
  }
}
