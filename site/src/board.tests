import test_tabs { BrowserTab, css, wait }
import ./speaker { Speaker }
import ./support/games { perfect_game }
import ./support/listening { QuietSpeaker }
import ./support/tabs { bury_and_skip, open_game, slide_to, standings_in, text_of }

with test_tabs, Speaker = QuietSpeaker {}

fn next_two(tab: BrowserTab) -> List<Text> { tab.texts(css(".next li")) }

test "all ten are listed, with the years in which to bury for each" {
  expect open_game([]).texts(css(".commissions tbody tr")) == [
    "1820 Orchard 150 +1,250 1803–1810 On course with 340",
    "1850 Orchard 300 +1,250 1833–1840 Open",
    "1854 Orchard 600 +1,250 1837–1844 Open",
    "1891 Willow Creek 1,000 +7,500 1874–1881 Open",
    "1900 Willow Creek 3,000 +7,500 1883–1890 Open",
    "1945 Willow Creek 10,000 +7,500 1928–1935 Open",
    "1952 Hickory Ridge 25,000 +50,000 1935–1942 Open",
    "1993 Hickory Ridge 60,000 +50,000 1976–1983 Open",
    "2001 Old Forest 100,000 +600,000 1984–1991 Open",
    "2024 Old Forest 500,000 +600,000 2007–2014 Open",
  ]
}

test "a commission that's on course is met, and Take back undoes that and its room" {
  tab = open_game([])
  slide_to(tab, :orchard, 210)
  expect next_two(tab) == [
    "Commission of 1820 Orchard: 150 wanted. Bury in 1803–1810. On course with 150",
    "Commission of 1850 Orchard: 300 wanted. Bury in 1833–1840. Open",
  ]
  bury_and_skip(tab)
  expect standings_in(tab)[0] == "Met with 150"
  expect text_of(tab, "#plan-orchard .room") == "Room for 3,750"
  expect text_of(tab, ".next b") == "Commission of 1850 | Commission of 1854"
  tab.click("Take back")
  expect standings_in(tab)[0] == "On course with 150"
  expect text_of(tab, "#plan-orchard .room") == "Room for 2,500"
}

test "one egg fewer leaves it open, and then missed" {
  tab = open_game([])
  slide_to(tab, :orchard, 209)
  expect standings_in(tab)[0] == "Open with 149"
  bury_and_skip(tab)
  expect standings_in(tab)[0] == "Missed with 149"
  expect text_of(tab, "#plan-orchard .room") == "Room for 2,500"
}

test "the counts follow every edit" {
  tab = open_game(["O 400/17", "O 1,428/17"])
  slide_to(tab, :orchard, 900)
  expect text_of(tab, ".next .standing") == "Open with 0 | On course with 660"
  tab.click("Add a cycle in Orchard")
  tab.click("13 years in Orchard, cycle 2")
  slide_to(tab, :orchard, 900)
  slide_to(tab, :orchard, 540, cycle: 2)
  expect text_of(tab, ".next .standing") == "On course with 300 | Open with 315"
  slide_to(tab, :orchard, 3210)
  expect standings_in(tab)[..4]
    == ["Met with 340", "On course with 300", "On course with 2,625", "Open"]
}

test "while years play, the results are those of the year on show" {
  set_time_limit(120s)
  tab = open_game(["O 400/17", "O 1,428/17", "O 540/13; O 3,210/17", ""])
  expect tab.count(css(".commissions .mark-met")) == 3
  tab.click("Hear it all")
  while tab.is_visible("Skip") {
    year = text_of(tab, "#year").to_int() else panic("no year is on show")
    expect tab.count(css(".commissions .mark-met")) == [1820, 1850, 1854].count(it => it <= year)
    expect tab.count(css(".commissions .mark-missed")) == 0

    // The plan that's waiting is for 1854, so it has no part in an earlier year's forecast.
    if 1833 <= year <= 1837 { expect standings_in(tab)[1] == "Open with 0" }
    wait(150ms)
  }
}

test "the last commission is shown alone" {
  tab = open_game(perfect_game[..27])
  expect text_of(tab, ".next b") == "Commission of 2024"
}

test "the next two stay in sight on a phone, down to the last wood" {
  tab = open_game(["O 400/17", "O 1,428/17"])
  tab.resize(390, 700)
  for wood in ["Old Forest", "Hickory Ridge", "Orchard"] {
    tab.focus("Eggs in {wood}")
    strip = tab.bounding_box(css(".next"))
    field = tab.bounding_box("Eggs in {wood}")
    expect 0.0 <= strip.y and strip.y + strip.height <= field.y and field.y + field.height <= 700.0
  }
}
