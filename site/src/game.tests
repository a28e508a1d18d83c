import test_tabs { becomes_true, css, wait }
import ./support/games { habit_game, overlap_game, perfect_game }
import ./support/tabs { bury_and_skip, open_game, slide_to, standings_in, text_of }

with test_tabs

test "a fatal burial ends the game, and taking it back restores its plan" {
  tab = open_game([])
  expect tab.is_disabled("Take back")
  slide_to(tab, :forest, 400)
  tab.click("9 years in Old Forest")
  tab.click("Add a cycle in Old Forest")
  bury_and_skip(tab)
  expect tab.is_visible("The woods fell silent in 1820")
  expect text_of(tab, "#totals")
    == "Your dynasty sang for 2 summers in 17 years, and its best had 0 survivors."
  tab.click("Take back")
  expect text_of(tab, "#year") == "1803" and tab.is_checked("9 years in Old Forest")
  expect tab.value("Eggs in Orchard") == "0" and tab.value("Eggs in Old Forest, cycle 2") == "200"
}

test "a number that's still being typed counts when the eggs are buried" {
  tab = open_game([])
  tab.type("Eggs in Orchard", "100")
  bury_and_skip(tab)
  expect tab.is_visible("You have 168 eggs to invest")
}

test "a ride that's stopped hands over the next generation" {
  set_time_limit(120s)
  tab = open_game([])
  tab.click("Let it ride")
  wait(6s)
  tab.click("Stop riding")
  wait(20s)
  expect text_of(tab, "#year") == "1837" and tab.is_enabled("Bury 5,367 eggs")
}

test "habit alone lasts to 2024, but doesn't win" {
  set_time_limit(480s)
  tab = open_game([])
  tab.click("Let it ride")
  expect becomes_true(3m, () => tab.is_visible("Still singing in 2024, but short of a million"))
  expect tab.has_text(css("#totals"), "for 13 summers in 221 years")
}

test "the verdict says that they're still singing only if some survived the summer of 2024" {
  set_time_limit(120s)
  (eggs, heading) = each(
    (0, "Asleep underground in 2024, and short of a million"),
    (10, "Asleep underground in 2024, and short of a million"),
    (2000, "Still singing in 2024, but short of a million"),
  )

  // The overlap of 2022 leaves hybrids who are due after the end.
  tab = open_game(habit_game(12) + ["O 1,000/15; O 1,000/13", "O 1,000/2"])
  expect text_of(tab, "#year") == "2022" and text_of(tab, "#nymphs") == "272"
  for wood in [Wood.creek, Wood.orchard] { slide_to(tab, wood, 0) }

  slide_to(tab, :orchard, eggs)
  tab.click("2 years in Orchard")
  tab.click("Bury {eggs.with_commas()} eggs")
  tab.click("Skip")
  expect text_of(tab, ".verdict h2") == heading
  expect tab.has_text(css("#report"), "1,280 survived") == (eggs == 2000)
}

test "a new game asks first, and stops the years that are playing" {
  tab = open_game(overlap_game)
  tab.click("New game")
  tab.click("Cancel")
  expect text_of(tab, "#year") == "1837"
  tab.click("Let it ride")
  tab.click("New game")
  tab.click("Start again")
  wait(10s)
  expect text_of(tab, "#year") == "1803" and tab.is_enabled("Bury 400 eggs")
}

test "a new game has other birds, and trying again has the same" {
  tab = open_game([])
  first = text_of(tab, ".forecast")
  slide_to(tab, :forest, 400)
  bury_and_skip(tab)
  tab.click("Try the same woods again")
  tab.click("Start again")
  expect text_of(tab, ".forecast") == first
  tab.click("New game")
  expect text_of(tab, ".forecast") != first
}

test "a save that can't be read gives a new game" {
  tab = open_game([])
  tab.store(:local, "journal", `{"generations": [[{"wood": "orchard", "term": 0, "eggs": -4}]]}`)
  tab.reload()
  expect tab.is_enabled("Bury 400 eggs")
}

// These figures come from the model in model.tests.
test "ten well-timed generations win the first game" {
  set_time_limit(120s)
  tab = open_game([])
  for term in [17, 16, 17, 17, 12, 17, 17, 17, 14, 14] {
    expect tab.count(css(".milestone")) == 0
    tab.click("{term} years in Orchard")
    bury_and_skip(tab)
  }

  expect tab.is_visible("You did it: a million survived the summer of 1961.")
  expect text_of(tab, "#record") == "1,128,600"
  expect tab.is_visible("Every wood is full, so there's no room for the other 2,744,210.")

  // The last term is cut to the seven years that are left.
  for _ in 0..4 { bury_and_skip(tab) }
  expect tab.is_checked("7 years in Orchard") and tab.count(css("#plan-orchard .term")) == 7
  bury_and_skip(tab)
  expect tab.is_visible("A million voices, first heard in 1961")
}

test "skipping ends a ride" {
  tab = open_game([])
  tab.click("Let it ride")
  tab.click("Skip")
  tab.click("Bury 1,428 eggs")
  wait(10s)
  expect text_of(tab, "#year") == "1837" and tab.is_enabled("Let it ride")
}

test "a generation may bury nothing while older broods are underground" {
  tab = open_game(overlap_game[..2])
  slide_to(tab, :orchard, 0)
  bury_and_skip(tab)
  expect tab.is_visible("You have 3,570 eggs to invest")
}

test "the verdict says how many commissions were met" {
  tab = open_game(perfect_game)
  expect tab.is_visible("A million voices, first heard in 1933")
  expect text_of(tab, "#tally") == "You met 10 of 10 commissions."
  expect tab.has_text(css("#report"), "1,367,690 survived.")
  expect tab.has_text(css(".result"), "Old Forest commission: met with 1,160,000 of 500,000.")
}

test "a game that ends early has missed the rest of its commissions" {
  tab = open_game(["O 400/17", "F 1,428/3"])
  expect text_of(tab, "#tally") == "You met 1 of 10 commissions."
  expect standings_in(tab) == ["Met with 340"] + List<Text>.filled(9, "Missed")
}
