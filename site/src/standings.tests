import ./broods { Term }
import ./journal { Journal }
import ./plans { Plan }
import ./support/games { after, clutches, journal_of, perfect_game }
import ./woods { Wood }

fn standing_with(dynasty: Dynasty, plan: Str, commission: Commission) -> (Status, Count?) {
  found = standing(dynasty, clutches(plan), commission)
  (found.status, found.count)
}

test "a plan is on course once it would reach the figure" {
  expect standing_with(after([]), "O 210/17", :first) == (:on_course, 150)
  expect standing_with(after([]), "O 209/17", :first) == (:open, 149)
  expect standing_with(after([]), "W 400/17", :first) == (:open, 0)
  expect standing_with(after(["O 210/17"]), "", :first) == (:met, 150)
  expect standing_with(after(["O 209/17"]), "", :first) == (:missed, 149)
}

test "a divided generation can be on course for two, but one cycle's boom can spoil the other's" {
  in_1837 = after(["O 400/17", "O 1,428/17"])
  expect standing_with(in_1837, "O 540/13; O 3,210/17", :second) == (:on_course, 300)
  expect standing_with(in_1837, "O 540/13; O 3,210/17", :third) == (:on_course, 2625)
  expect standing_with(in_1837, "O 900/17", :third) == (:on_course, 660)
  expect standing_with(in_1837, "O 900/17; O 540/13", :second) == (:on_course, 300)
  expect standing_with(in_1837, "O 900/17; O 540/13", :third) == (:open, 315)
}

test "a commission has a count from seventeen years before it" {
  expect standing_with(after(["O 400/17", "O 1,428/12"]), "", :second) == (:open, none)
  expect standing_with(after(["O 400/17", "O 1,428/13"]), "", :second) == (:open, 0)
}

test "a forecast knows of the hybrids that will share the meal" {
  in_1836 = after(["O 400/17", "O 800/16; O 628/3", "O 529/13"])
  expect standing_with(in_1836, "O 500/14", :second) == (:on_course, 315)
}

test "a game that ends early misses the rest" {
  statuses = all(after(["O 400/17", "F 1,428/3"]), []).map(it => it.status)
  expect statuses == [Status.met] + List.filled(9, Status.missed)
}

data Edit { wood: Wood, term: Term, eighths: u8 }
type Edits = List<Edit> where it.size <= 6

// Each edit sets a wood's newest cycle, and then adds another.
fn edited(dynasty: Dynasty, edits: [Edit]) -> List<Clutch> {
  var plan = Plan.by_habit(dynasty)
  for change in edits {
    index = plan.indexes_in(change.wood).last() else panic("every wood has a clutch")
    plan.set_term(index, change.term)
    plan.set_eggs(index, plan.most_eggs(index) * (change.eighths % 9) / 8)
    plan.split(change.wood)
  }

  plan.to_bury()
}

test "a forecast comes true, whatever is buried later in other woods" (
  start: u8,
  now: Edits,
  later: Edits,
) {
  set_time_limit(120s)
  past = journal_of(perfect_game[..start % 28])
  dynasty = past.replay()
  planned = edited(dynasty, now)
  for foretold in all(dynasty, planned).filter(it => not it.is_decided()) {
    commission = foretold.commission
    var journal = Journal { generations: past.generations + [planned] }
    var real = journal.replay()
    while real.year < commission.year and not real.is_over() and foretold.count is not none {
      journal.generations.push(edited(real, later).filter(it => it.wood != commission.wood))
      real = journal.replay()
    }

    result = standing(real, [], commission)
    expect (result.status == :met) == (foretold.status == :on_course)
    if foretold.count is some(count) {
      expect commission.count_in(real.colony(commission.wood).history) == count
    }
  }
}

test "a plan spoils only a commission that would be met without it" {
  in_1840 = after(["O 400/17", "O 1,428/17", "O 900/17; O 2,850/3"])
  expect standing_with(in_1840, "", :third) == (:on_course, 660)
  expect standing_with(in_1840, "O 2,850/3", :third) == (:open, 0)
  expect spoiled_by(clutches("O 2,850/3"), in_1840) == [Commission.third]
  expect spoiled_by(clutches("O 300/3; W 2,974/3"), in_1840).is_empty()
}
