// A draft of how to divide one generation's eggs.
import ./broods { Term, last_year, longest_term }
import ./dynasty { Clutch, Dynasty }
import ./feast { Count }
import ./summers
import ./woods { Wood }

const most_cycles_in_a_wood = 3

// The plan starts with one clutch for each wood, in the woods' order, and those always stay. Any
// extra cycles come after them. No two clutches in a wood have the same term.
pub type Plan {
  pub readonly clutches: List<Clutch>,
  pub readonly longest: Term,
  eggs: Count,
  free_room: List<Count>,
}

// Left to itself, a generation repeats its parents' term and fills the woods from the smallest.
pub fn Plan.by_habit(dynasty: Dynasty) -> Plan {
  spec swarms = summers.summer_of(dynasty, dynasty.year).swarms
  claim result.clutches.map(it => it.wood) == Wood.all

  // The term is that of the brood with the most survivors, cut to the years that are left.
  claim if dynasty.year < last_year and not swarms.is_empty() {
    any largest in swarms {
      (every other in swarms { other.emergence.survivors <= largest.emergence.survivors })
        and every clutch in result.clutches {
          clutch.term == min(largest.emergence.brood.term, last_year - dynasty.year)
        }
    }
  }

  longest: Term = (last_year - dynasty.year).clamp(1, longest_term)
  parents = summers.summer_of(dynasty, dynasty.year).swarms.max_by(it => it.emergence.survivors)
  term = min(parents?.emergence.brood.term else longest, longest)
  var plan = Plan {
    clutches: Wood.all.map(wood => Clutch { wood, term, eggs: 0 }),
    longest,
    eggs: dynasty.eggs,
    free_room: dynasty.colonies.map(it => it.free_room()),
  }

  for index in 0..Wood.all.size { plan.add_spare_eggs(index) }

  plan
}

// The plan that buries these clutches, so that a burial that's taken back can be adjusted.
pub fn Plan.for_clutches(dynasty: Dynasty, clutches: [Clutch]) -> Plan {
  var plan = Plan.by_habit(dynasty)
  for edit clutch in plan.clutches { clutch.eggs = 0 }
  if clutches.first() is some(first) { plan.set_term_everywhere(first.term) }
  for clutch in clutches {
    var index = Int(clutch.wood)
    if plan.clutches[index].eggs > 0 {
      term = plan.free_term(clutch.wood) else continue
      index = plan.clutches.size
      plan.clutches.push(Clutch { wood: clutch.wood, term, eggs: 0 })
    }

    plan.set_term(index, clutch.term)
    plan.set_eggs(index, clutch.eggs)
  }

  plan
}

pub fn is_extra(index: Int) -> Bool { index >= Wood.all.size }

pub fn Plan.placed(self) -> Count { @clutches.sum(it => it.eggs) }

pub fn Plan.spare(self) -> Count { @eggs - @placed() }

pub fn Plan.to_bury(self) -> List<Clutch> { @clutches.filter(it => it.eggs > 0) }

pub fn Plan.indexes_in(self, wood: Wood) -> List<Int> {
  List.filled_by(@clutches.size, index => Int(index)).filter(index => @clutches[index].wood == wood)
}

// The other clutches in the same wood as the one at `index`.
pub fn Plan.siblings(self, index: Int) -> List<Clutch> {
  clutch = @clutches[index]
  @clutches.filter(it => it.wood == clutch.wood and it.term != clutch.term)
}

pub fn Plan.most_eggs(self, index: Int) -> Count {
  room = @free_room[Int(@clutches[index].wood)]
  min(@eggs, room)
}

// A clutch grows from the spare eggs first, and then at the expense of the others.
pub fn Plan.set_eggs(edit self, index: Int, eggs: Int) {
  wood = @clutches[index].wood
  @clutches[index].eggs = eggs.clamp(0, @most_eggs(index))
  @take_from_others(index, -@room_left(wood), it => it.wood == wood)
  @take_from_others(index, @placed() - @eggs, _ => true)
}

fn Plan.take_from_others(edit self, index: Int, eggs: Int, may_give: fn(Clutch) -> Bool) {
  var owed = max(eggs, 0)
  for other in reverse 0..@clutches.size {
    if other == index or not may_give(@clutches[other]) { continue }
    given = min(owed, @clutches[other].eggs)
    @clutches[other].eggs -= given
    owed -= given
  }
}

fn Plan.room_left(self, wood: Wood) -> Int {
  @free_room[Int(wood)] - @clutches.filter(it => it.wood == wood).sum(it => it.eggs)
}

// How many of the spare eggs would fit in the clutch at `index`.
pub fn Plan.spare_for(self, index: Int) -> Count {
  min(@spare(), @room_left(@clutches[index].wood))
}

pub fn Plan.fills_every_wood(self) -> Bool { Wood.all.all(wood => @room_left(wood) == 0) }

pub fn Plan.add_spare_eggs(edit self, index: Int) { @clutches[index].eggs += @spare_for(index) }

pub fn Plan.allows_term(self, index: Int, term: Term) -> Bool {
  term <= @longest and @siblings(index).all(it => it.term != term)
}

pub fn Plan.set_term(edit self, index: Int, term: Term) {
  if @allows_term(index, term) { @clutches[index].term = term }
}

// Moves the first clutch of every wood, so that they emerge together.
pub fn Plan.set_term_everywhere(edit self, term: Term) {
  for index in 0..Wood.all.size { @set_term(index, term) }
}

// The term that another cycle in this wood would start with, or none if it can't have another.
pub fn Plan.free_term(self, wood: Wood) -> Term? {
  taken = @clutches.filter(it => it.wood == wood).map(it => Int(it.term))
  if taken.size >= most_cycles_in_a_wood { return none }
  for term in reverse 1..=@longest {
    if not taken.has(term) { return term }
  }

  none
}

// Moves half of a wood's first clutch to a cycle of its own.
pub fn Plan.split(edit self, wood: Wood) {
  term = @free_term(wood) else return
  eggs = @clutches[Int(wood)].eggs / 2
  @clutches[Int(wood)].eggs -= eggs
  @clutches.push(Clutch { wood, term, eggs })
}

// Gives an extra cycle's eggs back to its wood's first clutch.
pub fn Plan.merge(edit self, index: Int) {
  require is_extra(index)

  clutch = @clutches.remove(index)
  @clutches[Int(clutch.wood)].eggs += clutch.eggs
}
