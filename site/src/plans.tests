import ./forecast
import ./journal { Journal }
import ./support/games { after, clutches }

fn eggs_in(plan: Plan) -> List<Int> { plan.clutches.map(it => Int(it.eggs)) }

// It's 1833, and there are 4,345 eggs. The commission of 1820 has given the Orchard room for 3,750.
fn third_generation() -> Dynasty { after(["O 400/17", "O 1,428/13"]) }

test "by habit, eggs take their parents' term and overflow into the next wood" {
  plan = Plan.by_habit(third_generation())
  expect eggs_in(plan) == [3750, 595, 0, 0]
  expect plan.clutches.all(it => it.term == 13)
}

// In 1837, a 17-year brood in the Orchard emerges with the 13-year one that's given.
fn habit_after_overlap(seventeens: Count, thirteens: Str) -> Term {
  Plan.by_habit(after(["O 400/17", "O {seventeens}/17; O 428/4", thirteens])).clutches[0].term
}

test "by habit, eggs take the term of the brood with the most survivors" {
  expect habit_after_overlap(1000, "O 500/13") == 17
  expect habit_after_overlap(300, "O 500/13") == 13

  // The jays eat all of the larger brood, so it isn't a parent.
  expect habit_after_overlap(300, "W 500/13") == 17
}

test "a clutch takes spare eggs before it takes another's" {
  var plan = Plan.by_habit(third_generation())
  plan.set_eggs(0, 3250)
  expect plan.spare() == 500
  plan.set_eggs(2, 651)
  expect eggs_in(plan) == [3250, 444, 651, 0]
}

test "in a full wood, one cycle grows at the expense of another" {
  var plan = Plan.by_habit(third_generation())
  plan.split(:orchard)
  plan.set_eggs(4, 2000)
  expect eggs_in(plan) == [1750, 595, 0, 0, 2000]
  plan.merge(4)
  expect eggs_in(plan) == [3750, 595, 0, 0]
}

type Step = eggs(u8, i16) | term(u8, Term) | together(Term) | split(Wood) | merge | fill(u8) | bury

fn apply(edit plan: Plan, step: Step) {
  size = plan.clutches.size
  match step {
    :eggs(index, eggs) => plan.set_eggs(index % size, eggs)
    :term(index, term) => plan.set_term(index % size, term)
    :together(term) => plan.set_term_everywhere(term)
    :split(wood) => plan.split(wood)
    :merge => if is_extra(size - 1) { plan.merge(size - 1) }
    :fill(index) => plan.add_spare_eggs(index % size)
    :bury => {}
  }
}

fn expect_forecasts_come_true(before: Dynasty, plan: Plan, buried: Dynasty) {
  var later = buried, payout = 0
  while later.year < min(before.year + longest_term, last_year) { later.pass_year() }
  for index, clutch in plan.clutches {
    if clutch.eggs == 0 { continue }
    foretold = forecast.for_clutch(before.colony(clutch.wood), clutch, plan.siblings(index))
    brood = broods.Brood { laid: before.year, term: clutch.term, size: clutch.eggs }
    real = later.colony(clutch.wood).history.filter(it => it.brood == brood)
    expect real.size == 1 and foretold?.survivors == real[0].survivors

    summer = summers.summer_of(later, real[0].year)
    eggs = summer.eggs_of(summers.Swarm { wood: clutch.wood, emergence: real[0] })
    expect foretold?.eaten == real[0].eaten and foretold?.eggs == eggs
    payout += eggs
  }

  expect forecast.payout(before, plan) == payout
}

fn in_order(plan: Plan) -> List<Clutch> { plan.to_bury().sorted_by(it => (Int(it.wood), it.term)) }

fn expect_few_distinct_cycles(plan: Plan) {
  for wood in Wood.all {
    terms = plan.clutches.filter(it => it.wood == wood).map(it => it.term)
    expect 1 <= terms.size <= 3 and Set.of(terms).size == terms.size
  }
}

test "however a plan is edited, it can be buried and its forecasts come true" (steps: List<Step>) {
  var dynasty = third_generation()
  var plan = Plan.by_habit(dynasty)
  for step in steps + [Step.bury] {
    apply(edit plan, step)
    expect_few_distinct_cycles(plan)
    if step is not :bury or dynasty.is_over() { continue }
    before = copy dynasty

    // Taking this burial back would restore its plan.
    expect in_order(Plan.for_clutches(before, plan.to_bury())) == in_order(plan)
    for clutch in plan.to_bury() { expect dynasty.bury(clutch) }
    expect dynasty.eggs == plan.spare()
    expect_forecasts_come_true(before, plan, dynasty)
    while not dynasty.is_over() and (dynasty.year == before.year or dynasty.eggs == 0) {
      dynasty.pass_year()
    }

    plan = Plan.by_habit(dynasty)
  }
}

test "clutches that were edited by hand are restored only if they make a plan" {
  dynasty = third_generation()
  var saved = copy Plan.by_habit(dynasty).clutches
  saved[1].eggs -= 1
  for (extra, is_plan) in [("W 1/5", true), ("W 2/5", false), ("W 1/13", false), ("O 1/5", false)] {
    expect (Plan.restore(dynasty, saved + clutches(extra)) is not none) == is_plan
  }

  expect Plan.restore(dynasty, saved[..3]) is none
  expect Plan.restore(dynasty, saved.reversed()) is none
}

// Two of the largest overflow an Int.
type SavedEggs = plain(Count) | largest

test "whatever numbers a save holds, its game and its plan can be opened and buried" (
  drawn: List<(Wood, Term, SavedEggs)>,
) {
  saved = drawn.map(((wood, term, count)) => {
    Clutch { wood, term, eggs: if count is :plain(eggs) { eggs } else { Int.max_value() } }
  })

  dynasty = Journal { generations: [saved] }.replay()
  expect dynasty.colonies.sum(colony => colony.history.sum(it => it.brood.size)) <= 400

  // A burial that's taken back is made into a plan too.
  first = after([])
  empty = clutches("O 0/17; W 0/17; H 0/17; F 0/17")
  for plan in [Plan.restore(first, empty + saved), some(Plan.for_clutches(first, saved))] {
    var buried = copy first
    for clutch in plan?.to_bury() else [] { expect buried.bury(clutch) }
  }
}
