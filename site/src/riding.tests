// How a ride goes on, and how the player, a commission or another tab ends it.
import json
import test_tabs { BrowserTab, becomes_true, css, open_tab, wait }
import ./journal { Journal }
import ./speaker { Speaker }
import ./support/games { clutches, journal_of, overlap_game }
import ./support/listening { QuietSpeaker }
import ./support/tabs { open_game, saved_in, slide_to, standings_in, text_of }

// A test that doesn't ask for the quiet speaker plays through the page's own, in Chromium.
with test_tabs

test "a ride that's stopped hands over the next generation" {
  set_time_limit(120s)
  tab = open_game([])
  tab.click("Let it ride")
  wait(6s)
  tab.click("Stop riding")
  wait(20s)
  expect text_of(tab, "#year") == "1837" and tab.is_enabled("Bury 5,367 eggs")
}

test "skipping ends a ride" {
  tab = open_game([])
  tab.click("Let it ride")
  tab.click("Skip")
  tab.click("Bury 1,428 eggs")
  wait(10s)
  expect text_of(tab, "#year") == "1837" and tab.is_enabled("Let it ride")
}

test "habit alone lasts to 2024, but doesn't win" {
  set_time_limit(480s)
  tab = open_game([])
  tab.click("Let it ride")
  expect becomes_true(3m, () => tab.is_visible("Still singing in 2024, but short of a million"))
  expect tab.has_text(css("#totals"), "for 13 summers in 221 years")
}

// In 1837, rides with some eggs for 17 years in the Orchard, and the rest of its room for 3.
fn ride_from_1837(patient_eggs: Int) -> BrowserTab {
  tab = open_game(["O 400/17", "O 1,428/17"])
  slide_to(tab, :creek, 0)
  tab.click("Add a cycle in Orchard")
  tab.click("3 years in Orchard, cycle 2")
  slide_to(tab, :orchard, patient_eggs)
  slide_to(tab, :orchard, 3750 - patient_eggs, cycle: 2)
  tab.click("Let it ride")
  tab
}

test "a ride stops before habit spoils a commission, and the next ride buries that plan"
    with Speaker = QuietSpeaker {} {
  tab = ride_from_1837(900)
  wait(20s)
  expect text_of(tab, "#year") == "1840" and tab.is_visible("You have 3,274 eggs to invest")
  expect text_of(tab, "#stopped")
    == "The ride stopped, because habit's plan would spoil the Orchard commission of 1854, "
      + "which burying nothing would meet."
  expect standings_in(tab)[2] == "Open with 0" and saved_in(tab).generations.size == 3

  tab.click("Let it ride")
  expect saved_in(tab).generations[3] == clutches("O 2,850/3; W 424/3")
  tab.click("Skip")
  expect text_of(tab, "#year") == "1854" and standings_in(tab)[2] == "Missed with 0"
}

test "a ride that stops names every commission that habit would spoil"
    with Speaker = QuietSpeaker {} {
  tab = open_game(["O 400/17", "O 1,428/17"])
  slide_to(tab, :creek, 0)
  for _ in 0..2 { tab.click("Add a cycle in Orchard") }
  tab.click("13 years in Orchard, cycle 2")
  tab.click("3 years in Orchard, cycle 3")
  for index, eggs in [1800, 900, 1050] { slide_to(tab, :orchard, eggs, cycle: index + 1) }

  tab.click("Let it ride")
  wait(20s)
  expect saved_in(tab) == journal_of(["O 400/17", "O 1,428/17", "O 1,800/17; O 900/13; O 1,050/3"])
  expect text_of(tab, "#year") == "1840" and tab.is_visible("You have 754 eggs to invest")
  expect tab.has_text(
    css("#stopped"),
    "the Orchard commission of 1850 and the Orchard commission of 1854",
  )
}

test "a ride goes on past a commission that burying nothing would miss too"
    with Speaker = QuietSpeaker {} {
  tab = ride_from_1837(839)
  expect becomes_true(20s, () => text_of(tab, "#year") == "1843")
  expect tab.is_visible("Stop riding")
}

test "why a ride stopped is shown through edits, until this tab or another changes the game"
    with Speaker = QuietSpeaker {} {
  tab = ride_from_1837(900)
  wait(20s)
  slide_to(tab, :orchard, 0)
  expect standings_in(tab)[2] == "On course with 660" and text_of(tab, "#stopped") != ""
  mover = if each(false, true) { open_tab("/") } else { tab }
  mover.click("Take back")
  wait(1s)
  expect text_of(tab, "#year") == "1837" and text_of(tab, "#stopped") == ""
}

test "a ride doesn't play on in a new game that another tab has begun"
    with Speaker = QuietSpeaker {} {
  tab = open_game([])
  other = open_tab("/")
  other.set_frame_rate(2)
  tab.click("Let it ride")
  wait(3s)
  for label in ["New game", "Start again", "Bury 400 eggs"] { other.click(label) }
  wait(10s)
  expect saved_in(tab).generations.size == 1 and text_of(other, "#year") == "1820"
}

// The ride's first summer is recorded at 2,565 ms, and is singing at 3 s.
test "a ride buries nothing more once another tab has changed the game"
    with Speaker = QuietSpeaker {} {
  tab = open_game([])
  tab.click("Let it ride")
  wait(each(1s, 2565ms, 3s))
  ridden = saved_in(tab)
  longer = journal_of(overlap_game)
  changes: List<Journal> =
    each([longer], [Journal { ..ridden, peak_year: 1818 }], [Journal {}], [Journal {}, ridden])
  for changed in changes { tab.store(:local, "journal", json.encode(changed)) }

  wait(15s)
  expect saved_in(tab) == changes.last() and tab.is_enabled("Let it ride")
}
