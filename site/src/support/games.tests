// Games for tests to start from.
import ../broods { Term }
import ../dynasty { Clutch }
import ../journal { Journal }
import ../plans { Plan }
import ../woods { Wood }

// Reads generations as the ticket writes them: "O 400/5; W 70/9" is 400 eggs for 5 years in the
// Orchard, with 70 for 9 years in Willow Creek. "" buries nothing.
pub fn burials(generations: [Str]) -> List<List<Clutch>> { generations.map(it => clutches(it)) }

pub fn clutches(generation: Str) -> List<Clutch> {
  if generation.is_empty() { return [] }
  generation.split(';').list().map(it => clutch(it.trim()))
}

fn clutch(text: Str) -> Clutch {
  wood = Wood.all["OWHF".bytes.find(text[0]) else panic("no such wood")]
  (eggs, term) = text[2..].replace(",", "").cut('/')
  Clutch {
    wood,
    term: Term(term?.to_int() else panic("no term")),
    eggs: eggs.to_int() else panic("no eggs"),
  }
}

// The third of these generations is laid in 1824 for 13 years, and so meets a 17-year brood in
// 1837.
pub fn overlapping_generations() -> List<List<Clutch>> {
  [
    [Clutch { wood: :orchard, term: 17, eggs: 400 }],
    [
      Clutch { wood: :orchard, term: 17, eggs: 1000 },
      Clutch { wood: :orchard, term: 4, eggs: 428 },
    ],
    [Clutch { wood: :orchard, term: 13, eggs: 500 }],
  ]
}

// The overlap of 1837 leaves 75, 150 and 75 hybrids, who emerge from 1851 to 1853. No more eggs are
// buried, so the game ends there.
pub fn generations_to_hybrids() -> List<List<Clutch>> { overlapping_generations() + [[], []] }

// Broods of 130, 110, 90 and 70 emerge in 1820. The wrens eat 60, and the other birds eat all.
pub fn clutch_in_each_wood() -> List<Clutch> {
  Wood.all.map(wood => Clutch { wood, term: 17, eggs: 130 - 20 * Int(wood) })
}

// The first game's first generations, each buried by habit's plan. Thirteen of them reach 2024.
pub fn habit_for(count: Int) -> List<List<Clutch>> {
  var journal = Journal {}
  for _ in 0..count {
    journal.generations.push(Plan.by_habit(journal.replay()).to_bury())
  }

  journal.generations
}

// These win the first game in 1933, and meet all ten commissions.
pub fn perfect_game() -> List<List<Clutch>> {
  burials([
    "O 400/5",
    "O 612/12",
    "O 1,753/8",
    "O 3,750/8",
    "O 540/14; W 7,620/5",
    "O 1,540/13; W 8,576/6",
    "W 13,152/7",
    "",
    "O 6,250/6; W 15,000/6",
    "O 6,250/17; W 15,000/17",
    "O 6,250/8; W 7,000/14; H 66,970/14",
    "W 7,500/15",
    "O 6,250/17; W 15,000/17; H 100,000/17",
    "W 13,300/13",
    "O 6,250/11; W 16,700/11; F 402,048/11",
    "H 32,980/6",
    "O 6,250/11; W 30,000/11; F 749,112/11",
    "O 6,250/3; W 20,800/15; F 1,200,000/3",
    "O 6,250/8; H 100,000/8; F 1,200,000/12",
    "O 6,250/11; H 100,000/11",
    "W 37,500/7; F 1,200,000/7",
    "O 6,250/7; W 37,500/7; F 1,089,002/7",
    "W 37,500/17; H 150,000/17; F 1,183,610/17",
    "O 6,250/9; W 37,500/9; H 145,600/17; F 1,200,000/9",
    "O 6,250/16; W 37,500/16; F 1,200,000/16",
    "H 200,000/14",
    "O 6,250/6; W 37,500/6; F 1,800,000/6",
    "O 6,250/17; W 37,500/17; H 200,000/17; F 1,800,000/17",
  ])
}
