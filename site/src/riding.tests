// How a ride treats commissions.
import test_tabs { BrowserTab, becomes_true, open_tab, wait }
import ./speaker { Speaker }
import ./support/games { clutches }
import ./support/listening { QuietSpeaker }
import ./support/tabs { open_game, saved_in, slide_to, standings_in, text_of }

with test_tabs, Speaker = QuietSpeaker {}

// In 1837, rides with some eggs for 17 years in the Orchard, and the rest of its room for 3.
fn ride_from_1837(patient_eggs: Int) -> BrowserTab {
  tab = open_game(["O 400/17", "O 1,428/17"])
  slide_to(tab, :creek, 0)
  tab.click("Add a cycle in Orchard")
  tab.click("3 years in Orchard, cycle 2")
  slide_to(tab, :orchard, patient_eggs)
  slide_to(tab, :orchard, 3750 - patient_eggs, cycle: 2)
  tab.click("Let it ride")
  tab
}

test "a ride stops before habit spoils a commission, and the next ride buries that plan" {
  tab = ride_from_1837(900)
  wait(20s)
  expect text_of(tab, "#year") == "1840" and tab.is_visible("You have 3,274 eggs to invest")
  expect text_of(tab, "#stopped")
    == "The ride stopped, because habit's plan would spoil the Orchard commission of 1854, "
      + "which burying nothing would meet."
  expect standings_in(tab)[2] == "Open with 0" and saved_in(tab).generations.size == 3

  tab.click("Let it ride")
  expect saved_in(tab).generations[3] == clutches("O 2,850/3; W 424/3")
  tab.click("Skip")
  expect text_of(tab, "#year") == "1854" and standings_in(tab)[2] == "Missed with 0"
}

test "a ride goes on past a commission that burying nothing would miss too" {
  tab = ride_from_1837(839)
  expect becomes_true(20s, () => text_of(tab, "#year") == "1843")
  expect tab.is_visible("Stop riding")
}

test "why a ride stopped is shown through edits, until this tab or another changes the game" {
  tab = ride_from_1837(900)
  wait(20s)
  slide_to(tab, :orchard, 0)
  expect standings_in(tab)[2] == "On course with 660" and text_of(tab, "#stopped") != ""
  mover = if each(false, true) { open_tab("/") } else { tab }
  mover.click("Take back")
  wait(1s)
  expect text_of(tab, "#year") == "1837" and text_of(tab, "#stopped") == ""
}
