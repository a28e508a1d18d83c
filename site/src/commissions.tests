import ./dynasty { Dynasty }
import ./summers
import ./support/games { after, clutches, perfect_game }

fn count(dynasty: Dynasty, commission: Commission) -> Count {
  commission.count_in(dynasty.colony(commission.wood).history)
}

fn years_met(dynasty: Dynasty) -> List<Int> {
  Commission.all.filter(it => dynasty.colony(it.wood).has_met(it)).map(it => Int(it.year))
}

fn survivors(dynasty: Dynasty) -> Count { summers.summer_of(dynasty, dynasty.year).survivors() }

test "reaching the figure meets a commission, and one fewer misses it" {
  met = after(["O 210/17"])
  expect count(met, :first) == 150 and years_met(met) == [1820]
  expect met.colony(:orchard).free_room() == 3750
  missed = after(["O 209/17"])
  expect count(missed, :first) == 149 and years_met(missed).is_empty()
  expect missed.colony(:orchard).free_room() == 2500
}

test "each commission adds half the starting room, in time for that summer's eggs" {
  divided = after(["O 400/17", "O 1,428/17", "O 540/13; O 3,210/17"])
  expect divided.year == 1850 and divided.colony(:orchard).free_room() == 1790
  later = after(["O 400/17", "O 1,428/17", "O 540/13; O 3,210/17", ""])
  expect later.year == 1854 and years_met(later) == [1820, 1850, 1854] and later.eggs == 11_025
  expect later.colonies.map(it => it.room()) == [6250, 15_000, 100_000, 1_200_000]
}

test "a term of ten years counts, and one of nine doesn't" {
  ten = after(["O 400/17", "O 1,428/8", "O 1,000/12", "O 2,000/10"])
  expect ten.year == 1850 and count(ten, :second) == 1424 and years_met(ten) == [1820, 1850]
  nine = after(["O 400/17", "O 1,428/8", "O 1,000/13", "O 2,000/9"])
  expect nine.year == 1850 and survivors(nine) == 1312
  expect count(nine, :second) == 0 and years_met(nine) == [1820]
}

test "hybrids don't count, but they share the birds' meal, and those who mate with them count" {
  dynasty = after(["O 400/17", "O 800/16; O 628/3", "O 529/13", "O 500/14"])
  summer = dynasty.colony(:orchard).summer(1850)
  expect summer.filter(it => it.brood.is_hybrid).map(it => it.brood.size) == [152]
  expect dynasty.year == 1850 and survivors(dynasty) == 412
  expect count(dynasty, :second) == 315 and years_met(dynasty) == [1820, 1850]
  expect 500 - dynasty.colony(:orchard).appetite(1850).total() == 260
}

test "the survivors of several broods add up" {
  dynasty = after(["O 400/17", "O 700/13; O 728/17", "O 250/17", "O 350/13"])
  summer = dynasty.colony(:orchard).summer(1850)
  expect summer.size == 2 and summer.all(it => it.survivors < 300)
  expect count(dynasty, :second) == 360 and years_met(dynasty) == [1820, 1850]
}

test "survivors in another wood or another year count for nothing" {
  expect years_met(after(["O 400/16"])).is_empty()

  // The commission of 1891 is Willow Creek's.
  elsewhere =
    after(["O 400/17", "O 1,428/17", "O 3,750/17", "O 5,000/17", "O 5,000/10", "O 5,000/10"])
  expect elsewhere.year == 1891 and survivors(elsewhere) >= 1000
  expect years_met(elsewhere) == [1820, 1854] and not elsewhere.colony(:orchard).has_met(:fourth)
  expect elsewhere.colonies.map(it => it.room()) == [5000, 15_000, 100_000, 1_200_000]
}

test "one game can meet all ten, and win" {
  end = after(perfect_game)
  expect end.year == 2024 and years_met(end).size == 10
  expect summers.year_won(summers.all_summers(end)) == 1933
  expect survivors(end) == 1_367_690 and count(end, :tenth) == 1_160_000
  expect end.colonies.map(it => it.room()) == [6250, 37_500, 200_000, 2_400_000]

  // No clutch was refused for want of room.
  own = end.colonies.flat_map(it => it.history).filter(it => not it.brood.is_hybrid)
  expect own.size == perfect_game.sum(it => clutches(it).size)
}
