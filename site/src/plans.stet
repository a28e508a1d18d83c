// A draft of how to divide one generation's eggs.
import ./broods { Count, Term, last_year, longest_term }
import ./burial { can_bury_all, eggs_for, room_in }
import ./dynasty { Clutch, Dynasty }
import ./summers
import ./woods { Wood }

const most_cycles_in_a_wood = 3

// The plan starts with one clutch for each wood, in the woods' order, and those always stay. Any
// extra cycles come after them. No two clutches in a wood have the same term.
pub type Plan {
  pub readonly clutches: List<Clutch>,
  pub readonly longest: Term,
  eggs: Count,
  free_room: List<Count>,
}
  claim @clutches.size >= Wood.all.size and @free_room.size == Wood.all.size
  claim every wood: Wood { @clutches[Int(wood)].wood == wood }
  claim every i in 0..@clutches.size {
    every j in 0..i {
      @clutches[i].wood != @clutches[j].wood or @clutches[i].term != @clutches[j].term
    }
  }
  // It never asks for more eggs, room or years than it was given, and no edit gives it more.
  claim @clutches.sum(it => it.eggs) <= @eggs
  claim every wood: Wood { eggs_for(wood, @clutches) <= @free_room[Int(wood)] }
  claim every clutch in @clutches { clutch.term <= @longest }
  claim every method { identical(self, Plan { ..old self, clutches: @clutches }) }

// Whether the plan was given this dynasty's eggs, room and years.
spec fn Plan.is_for(self, dynasty: Dynasty) -> Bool {
  @eggs == dynasty.eggs
    and (dynasty.year == last_year or @longest == min(last_year - dynasty.year, longest_term))
    and every wood: Wood { @free_room[Int(wood)] == room_in(dynasty, wood) }
}

// However a plan is edited, a replay buries all of it.
pub proof fn plan_fits(plan: Plan, dynasty: Dynasty) {
  require plan.is_for(dynasty) and dynasty.year < last_year
  claim can_bury_all(dynasty, plan.to_bury())
  claim plan.to_bury().sum(it => it.eggs) == plan.clutches.sum(it => it.eggs)
}

// Left to itself, a generation repeats its parents' term and fills the woods from the smallest.
pub fn Plan.by_habit(dynasty: Dynasty) -> Plan {
  spec swarms = summers.summer_of(dynasty, dynasty.year).swarms
  claim result.is_for(dynasty)
  claim result.clutches.map(it => it.wood) == Wood.all

  // The term is that of the brood with the most survivors, cut to the years that are left.
  claim if dynasty.year < last_year and not swarms.is_empty() {
    any largest in swarms {
      (every other in swarms { other.emergence.survivors <= largest.emergence.survivors })
        and every clutch in result.clutches {
          clutch.term == min(largest.emergence.brood.term, last_year - dynasty.year)
        }
    }
  }

  longest: Term = (last_year - dynasty.year).clamp(1, longest_term)
  parents = summers.summer_of(dynasty, dynasty.year).swarms.max_by(it => it.emergence.survivors)
  term = min(parents?.emergence.brood.term else longest, longest)
  var plan = Plan {
    clutches: Wood.all.map(wood => Clutch { wood, term, eggs: 0 }),
    longest,
    eggs: dynasty.eggs,
    free_room: dynasty.colonies.map(it => it.free_room()),
  }

  for index in 0..Wood.all.size { plan.add_spare_eggs(index) }

  plan
}

// The plan that buries these clutches, so that a burial that's taken back can be adjusted.
pub fn Plan.for_clutches(dynasty: Dynasty, clutches: [Clutch]) -> Plan {
  claim result.is_for(dynasty)

  var plan = Plan.by_habit(dynasty)
  for edit clutch in plan.clutches { clutch.eggs = 0 }
  if clutches.first() is some(first) { plan.set_term_everywhere(first.term) }
  for clutch in clutches {
    var index = Int(clutch.wood)
    if plan.clutches[index].eggs > 0 {
      term = plan.free_term(clutch.wood) else continue
      index = plan.clutches.size
      plan.clutches.push(Clutch { wood: clutch.wood, term, eggs: 0 })
    }

    plan.set_term(index, clutch.term)
    plan.set_eggs(index, clutch.eggs)
  }

  plan
}

// The plan that has just these clutches, or none if they don't make a plan for this dynasty.
pub fn Plan.restore(dynasty: Dynasty, clutches: [Clutch]) -> Plan? {
  claim if result is some(plan) { plan.is_for(dynasty) and plan.clutches == clutches }
  claim if result is none and dynasty.year < last_year {
    every plan: Plan { not plan.is_for(dynasty) or plan.clutches != clutches }
  }

  Plan.by_habit(dynasty).with_clutches(clutches)
}

fn Plan.with_clutches(self, clutches: [Clutch]) -> Plan? {
  // These come from a save, which may have been edited to hold any numbers.
  claim never panics

  // The sum is taken in a wider type, so that it can't overflow.
  prove clutches.sum(it => i128(it.eggs)) == clutches.sum(it => it.eggs)
  if clutches.size < Wood.all.size or clutches.sum(it => i128(it.eggs)) > @eggs { return none }
  for index, clutch in clutches {
    if not is_extra(index) and Int(clutch.wood) != index { return none }
    if clutch.term > @longest { return none }
    if clutches[..index].any(it => it.wood == clutch.wood and it.term == clutch.term) {
      return none
    }
  }

  for wood in Wood.all {
    eggs = clutches.sum(it => if it.wood == wood { it.eggs } else { 0 })
    if eggs > @free_room[Int(wood)] { return none }
  }

  Plan { ..self, clutches }
}

pub fn is_extra(index: Int) -> Bool { index >= Wood.all.size }

pub fn Plan.placed(self) -> Count { @clutches.sum(it => it.eggs) }

pub fn Plan.spare(self) -> Count { @eggs - @placed() }

pub fn Plan.to_bury(self) -> List<Clutch> { @clutches.filter(it => it.eggs > 0) }

pub fn Plan.indexes_in(self, wood: Wood) -> List<Int> {
  List.filled_by(@clutches.size, index => Int(index)).filter(index => @clutches[index].wood == wood)
}

// The other clutches in the same wood as the one at `index`.
pub fn Plan.siblings(self, index: Int) -> List<Clutch> {
  clutch = @clutches[index]
  @clutches.filter(it => it.wood == clutch.wood and it.term != clutch.term)
}

pub fn Plan.most_eggs(self, index: Int) -> Count {
  room = @free_room[Int(@clutches[index].wood)]
  min(@eggs, room)
}

// A clutch grows from the spare eggs first, and then at the expense of the others.
pub fn Plan.set_eggs(edit self, index: Int, eggs: Int) {
  claim @clutches[index].eggs == eggs.clamp(0, min(@eggs, @free_room[Int(@clutches[index].wood)]))

  wood = @clutches[index].wood
  wanted = eggs.clamp(0, @most_eggs(index))
  @clutches[index].eggs = 0
  @set_aside(wanted - @room_left(wood), wood)
  @set_aside(wanted - @spare(), none)
  @clutches[index].eggs = wanted
}

// Takes eggs out of the latest clutches, in one wood or else in any.
fn Plan.set_aside(edit self, eggs: Int, only_in: Wood?) {
  spec before = old @clutches
  claim has_only_shrunk(before, @clutches)
  claim eggs_within(only_in, @clutches) == max(eggs_within(only_in, before) - max(eggs, 0), 0)

  var owed = max(eggs, 0)
  for other in reverse 0..@clutches.size {
    invariant owed >= 0 and has_only_shrunk(before, @clutches)
    invariant eggs_within(only_in, @clutches) - owed == eggs_within(only_in, before) - max(eggs, 0)
    invariant owed == 0 or eggs_within(only_in, @clutches[other..]) == 0

    if only_in is some(wood) and @clutches[other].wood != wood { continue }
    given = min(owed, @clutches[other].eggs)
    @clutches[other].eggs -= given
    owed -= given
  }
}

spec fn has_only_shrunk(before: [Clutch], after: [Clutch]) -> Bool {
  after.size == before.size
    and (every i in 0..after.size {
      after[i].wood == before[i].wood
        and after[i].term == before[i].term
        and after[i].eggs <= before[i].eggs
    })
    and every wood: Wood { eggs_for(wood, after) <= eggs_for(wood, before) }
}

spec fn eggs_within(only_in: Wood?, clutches: [Clutch]) -> Int {
  if only_in is some(wood) { eggs_for(wood, clutches) } else { clutches.sum(it => it.eggs) }
}

fn Plan.room_left(self, wood: Wood) -> Int {
  @free_room[Int(wood)] - @clutches.filter(it => it.wood == wood).sum(it => it.eggs)
}

// How many of the spare eggs would fit in the clutch at `index`.
pub fn Plan.spare_for(self, index: Int) -> Count {
  min(@spare(), @room_left(@clutches[index].wood))
}

pub fn Plan.fills_every_wood(self) -> Bool { Wood.all.all(wood => @room_left(wood) == 0) }

pub fn Plan.add_spare_eggs(edit self, index: Int) { @clutches[index].eggs += @spare_for(index) }

pub fn Plan.allows_term(self, index: Int, term: Term) -> Bool {
  term <= @longest and @siblings(index).all(it => it.term != term)
}

pub fn Plan.set_term(edit self, index: Int, term: Term) {
  if @allows_term(index, term) { @clutches[index].term = term }
}

// Moves the first clutch of every wood, so that they emerge together.
pub fn Plan.set_term_everywhere(edit self, term: Term) {
  for index in 0..Wood.all.size { @set_term(index, term) }
}

// The term that another cycle in this wood would start with, or none if it can't have another.
pub fn Plan.free_term(self, wood: Wood) -> Term? {
  claim if result is some(term) {
    term <= @longest and every clutch in @clutches { clutch.wood != wood or clutch.term != term }
  }

  taken = @clutches.filter(it => it.wood == wood).map(it => Int(it.term))
  if taken.size >= most_cycles_in_a_wood { return none }
  for term in reverse 1..=@longest {
    if not taken.has(term) { return term }
  }

  none
}

// Moves half of a wood's first clutch to a cycle of its own.
pub fn Plan.split(edit self, wood: Wood) {
  term = @free_term(wood) else return
  eggs = @clutches[Int(wood)].eggs / 2
  @clutches[Int(wood)].eggs -= eggs
  @clutches.push(Clutch { wood, term, eggs })
}

// Gives an extra cycle's eggs back to its wood's first clutch.
pub fn Plan.merge(edit self, index: Int) {
  require is_extra(index)

  clutch = @clutches.remove(index)
  @clutches[Int(clutch.wood)].eggs += clutch.eggs
}
