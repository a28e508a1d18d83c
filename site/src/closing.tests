import ./broods { first_year }
import ./support/games { after, habit_game, perfect_game, summer_in }

// Each of a game's calls, in order.
fn calls_in(game: [Text]) -> List<Text> {
  dynasty = after(game)
  var heard = List<Text>()
  for year in first_year..=dynasty.year {
    call = call_for(summers.summer_of(dynasty, year)) else continue
    heard.push("{year} {call.tune.name} {call.caller.wood.name}")
  }

  heard
}

test "the call rises for 150 survivors of 150, and falls for 149" {
  expect calls_in(["O 210/17"]) == ["1820 rising orchard"]
  expect calls_in(["O 209/17"]) == ["1820 falling orchard"]
}

test "a year that has no commission has no call" {
  expect calls_in(["O 400/17", "O 1,428/17"]) == ["1820 rising orchard"]
}

test "the call goes by the survivors that count" {
  expect calls_in(["O 400/17", "O 1,428/8", "O 1,000/12", "O 2,000/10"])
    == ["1820 rising orchard", "1850 rising orchard"]
  expect calls_in(["O 400/17", "O 1,428/8", "O 1,000/13", "O 2,000/9"])
    == ["1820 rising orchard", "1850 falling orchard"]

  // Neither of these two broods would be enough alone.
  shared = summer_in(1850, ["O 400/17", "O 700/13; O 728/17", "O 250/17", "O 350/13"])
  expect call_for(shared)?.tune == :rising
}

test "each commission has its own call" {
  expect calls_in(["O 400/17", "O 1,428/17", "O 540/13; O 900/17", ""])
    == ["1820 rising orchard", "1850 rising orchard", "1854 falling orchard"]
}

test "the game that meets all ten has ten rising calls" {
  expect calls_in(perfect_game) == [
    "1820 rising orchard",
    "1850 rising orchard",
    "1854 rising orchard",
    "1891 rising creek",
    "1900 rising creek",
    "1945 rising creek",
    "1952 rising ridge",
    "1993 rising ridge",
    "2001 rising forest",
    "2024 rising forest",
  ]
}

test "a brood that's all eaten makes no call, but one survivor is enough" {
  expect calls_in(["O 1/17"]).is_empty() and calls_in(["O 60/17"]).is_empty()
  expect calls_in(["O 61/17"]) == ["1820 falling orchard"]
}

test "a larger brood that's all eaten leaves the call to a smaller one that has a survivor" {
  call = call_for(summer_in(1820, ["O 10/17; O 200/13", "O 51/4"])) else panic("no call")
  caller = call.caller.emergence
  expect call.tune == :falling and caller.brood.term == 17 and caller.survivors == 1
}

test "habit has no call in 2024, when the Old Forest's brood is all eaten" {
  game = habit_game(13)
  summer = summer_in(2024, game)
  expect summer.in_wood(:forest).eaten() == 290_970 and summer.in_wood(:forest).survivors() == 0
  expect summer.survivors() > 0
  expect calls_in(game) == ["1820 rising orchard", "1854 rising orchard"]
}

test "a wood where nothing emerged makes no call, whether or not another wood sings" {
  expect calls_in(["O 400/16", "O 1,000/5"]).is_empty()
  expect calls_in(["W 400/17"]).is_empty()
}

test "the largest brood in the commission's wood makes the call" {
  summer = summer_in(1820, ["O 40/17; O 90/17; O 70/17; W 200/17"])
  caller = call_for(summer)?.caller else panic("no call")
  expect caller.wood == :orchard and caller.emergence.brood.size == 90
}
