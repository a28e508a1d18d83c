// A slow, plain model of the whole game. It shares no function or number with the real rules, so
// that one slip can't change both.
import ./broods { Term }
import ./commissions { Commission }
import ./dynasty { Clutch, Dynasty }
import ./journal { Journal }
import ./summers
import ./support/games { journal_of, perfect_game }
import ./woods { Wood }

const starting_rooms: List<Int> = [2_500, 15_000, 100_000, 1_200_000]
const usual_appetites: List<Int> = [150, 5_000, 40_000, 400_000]

// Each wood's birds as a percentage of the usual, year by year from a peak.
const rhythms: List<List<Int>> = [
  [160, 100, 40, 100],
  [160, 120, 80, 40, 80, 120],
  [160, 130, 100, 70, 40, 40, 70, 100, 130],
  [160, 143, 126, 109, 92, 75, 58, 40, 58, 75, 92, 109, 126, 143],
]

// Each commission's year, wood and survivors wanted.
const orders: List<(Int, Int, Int)> = [
  (1820, 0, 150),
  (1850, 0, 300),
  (1854, 0, 600),
  (1891, 1, 1_000),
  (1900, 1, 3_000),
  (1945, 1, 10_000),
  (1952, 2, 25_000),
  (1993, 2, 60_000),
  (2001, 3, 100_000),
  (2024, 3, 500_000),
]

// A brood. Its last two figures are 0 until it has emerged.
data Row {
  wood: Int,
  laid: Int,
  term: Int,
  size: Int,
  is_hybrid: Bool,
  eaten: Int = 0,
  eggs: Int = 0,
}

data Model {
  peak_year: Int,
  year: Int = 1803,
  eggs: Int = 400,
  below: List<Row> = [],
  emerged: List<Row> = [],
  rooms: List<Int> = starting_rooms,
  years_met: List<Int> = [],
}

fn Model.room(self, wood: Int) -> Int {
  @rooms[wood] - @below.filter(it => it.wood == wood).sum(it => it.size)
}

fn Model.is_over(self) -> Bool { @year == 2024 or (@eggs == 0 and @below.is_empty()) }

fn Model.bury(edit self, wood: Int, term: Int, size: Int) {
  if size < 1 or size > @eggs or size > @room(wood) or @year + term > 2024 { return }
  @below.push(Row { wood, laid: @year, term, size, is_hybrid: false })
  @eggs -= size
}

fn Model.appetite(self, wood: Int) -> Int {
  var boom = 0
  for age in 1..=12 {
    summer = @emerged.filter(it => it.wood == wood and it.laid + it.term == @year - age)
    glut = max(summer.sum(it => it.size) - 2 * usual_appetites[wood], 0)
    boom += glut * (if age <= 3 { 40 * age - 20 } else { 130 - 10 * age }) / 100
  }

  percent = rhythms[wood][(@year - @peak_year).floor_mod(rhythms[wood].size)]
  usual_appetites[wood] * percent / 100 + boom * percent / 100
}

fn Model.pass_summer(edit self, wood: Int) {
  var summer = @below.filter(it => it.wood == wood and it.laid + it.term == @year)
  if summer.is_empty() { return }
  @below = @below.filter(it => not summer.has(it))

  // The losses of the first so many broods are their joint share, rounded down.
  sizes = summer.map(it => it.size)
  meal = min(@appetite(wood), sizes.sum())
  for at, edit row in summer {
    row.eaten = meal * sizes[..at + 1].sum() / sizes.sum() - meal * sizes[..at].sum() / sizes.sum()
  }

  var strays = 0, stray_years = 0
  for row in summer {
    own = row.size - row.eaten
    strangers = summer.filter(it => it.term != row.term).sum(it => it.size - it.eaten)
    strayed = own * strangers / max(own + strangers, 1) / 2
    strays += strayed
    stray_years += strayed * row.term
    eggs = (own - strayed) * (4 + row.term) / 5
    @eggs += eggs
    @emerged.push(Row { ..row, eggs })
  }

  if strays == 0 { return }
  middle = (stray_years / strays).clamp(2, 16)
  for term in middle - 1..=middle + 1 {
    size = if term == middle { strays - strays / 4 * 2 } else { strays / 4 }
    if size > 0 {
      @below.push(Row { wood, laid: @year, term, size, is_hybrid: true })
    }
  }
}

fn Model.pass_year(edit self) {
  @year += 1
  @eggs = 0
  for wood in 0..4 { @pass_summer(wood) }
  for (year, wood, wanted) in orders {
    if year != @year { continue }
    summer = @emerged.filter(it => it.wood == wood and it.laid + it.term == year)
    if summer.filter(it => it.term > 9 and not it.is_hybrid).sum(it => it.size - it.eaten)
        >= wanted {
      @years_met.push(year)
      @rooms[wood] += starting_rooms[wood] / 2
    }
  }
}

fn row_of(wood: Wood, brood: broods.Brood) -> Row {
  Row {
    wood: Int(wood),
    laid: brood.laid,
    term: brood.term,
    size: brood.size,
    is_hybrid: brood.is_hybrid,
  }
}

fn expect_agreement(real: Dynasty, model: Model) {
  expect real.year == model.year and real.eggs == model.eggs and real.is_over() == model.is_over()
  below = Wood.all.flat_map(wood => real.colony(wood).buried.map(it => row_of(wood, it)))
  expect below == model.below.sorted_by(it => it.wood)
  expect real.colonies.map(it => Int(it.room())) == model.rooms
  met = Commission.all.filter(it => real.colony(it.wood).has_met(it))
  expect met.map(it => Int(it.year)) == model.years_met

  var emerged = List<Row>()
  for summer in summers.all_summers(real) {
    for swarm in summer.swarms {
      row = row_of(swarm.wood, swarm.emergence.brood)
      emerged.push(Row { ..row, eaten: swarm.emergence.eaten, eggs: summer.eggs_of(swarm) })
    }
  }

  expect emerged == model.emerged
}

// A clutch takes so many quarters of all the eggs that could be buried, so five are too many.
type Quarters = u8 where it <= 5
data Choice { wood: Wood, term: Term, quarters: Quarters }

// Plays these generations in the model, and compares the real game with it in each year and at
// the end. Returns the model's last state.
fn play_both(peak_year: u16, generations: [List<Choice>]) -> Model {
  var model = Model { peak_year }, journal = Journal { peak_year }, moments = List<Model>()
  for choices in generations {
    var clutches = List<Clutch>()
    for choice in choices {
      eggs = min(model.eggs, model.room(Int(choice.wood))) * choice.quarters / 4
      clutches.push(Clutch { wood: choice.wood, term: choice.term, eggs })
      model.bury(Int(choice.wood), choice.term, eggs)
    }

    journal.generations.push(clutches)
    while not model.is_over() {
      model.pass_year()
      moments.push(model)
      if model.eggs > 0 { break }
    }
  }

  expect_agreement(journal.replay(), model)
  for moment in moments { expect_agreement(journal.replay(until: moment.year), moment) }

  model
}

// These win the first game, so a game that begins with some of them can afford to take risks.
fn opening(generations: Size) -> List<List<Choice>> {
  terms: List<Term> = [17, 16, 17, 17, 12, 17, 17, 17, 14, 14]
  terms[..generations].map(term => Wood.all.map(wood => Choice { wood, term, quarters: 4 }))
}

test "any new game agrees with the model" (peak_year: u16, generations: List<List<Choice>>) {
  _ = play_both(peak_year, opening(1) + generations)
}

test "a rich dynasty agrees with the model" (head_start: u8, generations: List<List<Choice>>) {
  set_time_limit(120s)
  _ = play_both(1814, opening(head_start % 11) + generations)
}

test "a game with hybrids in every wood agrees with the model, up to 2024" {
  later = List.filled_by(70, turn => {
    terms: List<Term> = [17 - turn % 17, 1 + turn % 3]
    Wood.all.flat_map(wood => terms.map(term => Choice { wood, term, quarters: 2 }))
  })

  end = play_both(1814, opening(10) + later)
  expect end.year == 2024
  for wood in 0..4 {
    expect end.emerged.any(it => it.wood == wood and it.is_hybrid)
  }
}

test "the model gives the figures that the page's tests expect of the opening" {
  won = play_both(1814, opening(10))
  summer = won.emerged.filter(it => it.laid + it.term == 1961)
  expect summer.sum(it => it.size - it.eaten) == 1_128_600
  expect won.eggs - won.rooms.sum() == 2_744_210
}

test "the game that meets all ten commissions agrees with the model, year by year" {
  journal = journal_of(perfect_game)
  var model = Model { peak_year: 1814 }
  for clutches in journal.generations {
    for clutch in clutches { model.bury(Int(clutch.wood), clutch.term, clutch.eggs) }
    loop {
      model.pass_year()
      expect_agreement(journal.replay(until: model.year), model)
      if model.eggs > 0 { break }
    }
  }

  expect model.years_met.size == 10
}
