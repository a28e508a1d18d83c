import test_tabs { BrowserTab, becomes_true, css }
import ./support/games { clutches, habit_game, perfect_game }
import ./support/tabs { bury_and_skip, open_game, saved_in, slide_to, standings_in, text_of }
import ./woods { Wood }

with test_tabs

// Habit's plan wins the first game in 1961, if it's buried for these terms.
const winning_terms: List<Int> = [17, 16, 17, 17, 12, 17, 17, 17, 14, 14]

fn bury_for(tab: BrowserTab, term: Int) {
  tab.click("{term.with_noun("year", "years")} in Orchard")
  bury_and_skip(tab)
}

// These figures come from the model in model.tests.
test "ten well-timed generations win the first game" {
  set_time_limit(120s)
  tab = open_game([])
  for term in winning_terms {
    expect tab.count(css(".milestone")) == 0
    bury_for(tab, term)
  }

  expect tab.is_visible("You did it: a million survived the summer of 1961.")
  expect text_of(tab, "#record") == "1,128,600"
  expect tab.is_visible("Every wood is full, so there's no room for the other 2,744,210.")

  // The last term is cut to the seven years that are left.
  for _ in 0..4 { bury_and_skip(tab) }
  expect tab.is_checked("7 years in Orchard") and tab.count(css("#plan-orchard .term")) == 7
  bury_and_skip(tab)
  expect tab.is_visible("A million voices, first heard in 1961")
}

test "the summers on the way to a win grow from a chorus to a thunder" {
  set_time_limit(120s)
  tab = open_game([])
  var names = Map<Text, Text>()
  for term in winning_terms {
    bury_for(tab, term)
    names[text_of(tab, "#year")] = text_of(tab, "#report").cut(':').0
  }

  expect names.get("1870") == "A chorus" and names.get("1933") == "A roar"
  expect names.get("1961") == "A thunder"
  expect text_of(tab, ".milestone")
    == "You did it: a million survived the summer of 1961. Play on to 2024 for a louder one."
}

// Wins in 1961, and then buries just one egg, which is eaten the next year.
fn win_and_die_out() -> BrowserTab {
  tab = open_game([])
  for term in winning_terms { bury_for(tab, term) }
  for wood in Wood.all {
    slide_to(tab, wood, if wood == :orchard { 1 } else { 0 })
  }

  bury_for(tab, 1)
  tab
}

test "a win stands even if the dynasty then dies out" {
  set_time_limit(120s)
  tab = win_and_die_out()
  expect saved_in(tab).generations.last() == clutches("O 1/1")
  expect text_of(tab, "#year") == "1962"
  expect text_of(tab, ".verdict h2") == "A million voices, first heard in 1961"
  expect tab.has_text(css("#totals"), "sang for 11 summers in 159 years")
}

test "the verdict goes while the whole dynasty is heard, and Skip brings it back" {
  set_time_limit(120s)
  tab = win_and_die_out()
  tab.click("Hear the whole dynasty")
  for year in 1804..=1820 {
    expect becomes_true(1s, () => text_of(tab, "#year") == "{year}")
    expect tab.count(css(".verdict")) == 0
    expect text_of(tab, ".controls h2")
      == if year < 1820 { "The woods are silent" } else { "Listen" }
  }

  tab.click("Skip")
  expect text_of(tab, "#year") == "1962"
  expect text_of(tab, ".verdict h2") == "A million voices, first heard in 1961"
}

test "the verdict says that they're still singing only if some survived the summer of 2024" {
  set_time_limit(120s)
  (eggs, heading) = each(
    (0, "Asleep underground in 2024, and short of a million"),
    (10, "Asleep underground in 2024, and short of a million"),
    (2000, "Still singing in 2024, but short of a million"),
  )

  // The overlap of 2022 leaves hybrids who are due after the end.
  tab = open_game(habit_game(12) + ["O 1,000/15; O 1,000/13", "O 1,000/2"])
  expect text_of(tab, "#year") == "2022" and text_of(tab, "#nymphs") == "272"
  for wood in [Wood.creek, Wood.orchard] { slide_to(tab, wood, 0) }

  slide_to(tab, :orchard, eggs)
  tab.click("2 years in Orchard")
  tab.click("Bury {eggs.with_commas()} eggs")
  tab.click("Skip")
  expect text_of(tab, ".verdict h2") == heading
  expect tab.has_text(css("#report"), "1,280 survived") == (eggs == 2000)
}

test "the verdict says how many commissions were met" {
  tab = open_game(perfect_game)
  expect tab.is_visible("A million voices, first heard in 1933")
  expect text_of(tab, "#tally") == "You met 10 of 10 commissions."
  expect tab.has_text(css("#report"), "1,367,690 survived.")
  expect tab.has_text(css(".result"), "Old Forest commission: met with 1,160,000 of 500,000.")
}

test "a game that ends early has missed the rest of its commissions" {
  tab = open_game(["O 400/17", "F 1,428/3"])
  expect text_of(tab, "#tally") == "You met 1 of 10 commissions."
  expect standings_in(tab) == ["Met with 340"] + List<Text>.filled(9, "Missed")
}
