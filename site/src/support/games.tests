// How tests write a game, and some games to start from.
//
// A game is a list of what each generation buried, with the first game's birds. "O 400/5; W 70/9"
// is 400 eggs for 5 years in the Orchard, with 70 for 9 years in Willow Creek. H is Hickory Ridge,
// F is the Old Forest, and "" buries nothing.
import ../broods { Term }
import ../dynasty { Clutch, Dynasty }
import ../journal { Journal }
import ../plans { Plan }
import ../summers { Summer }
import ../woods { Wood }

const wood_letters = "OWHF"

pub fn clutches(generation: Str) -> List<Clutch> {
  if generation.is_empty() { return [] }
  generation.split(';').list().map(it => read_clutch(it.trim()))
}

fn read_clutch(text: Str) -> Clutch {
  wood = Wood.all[wood_letters.bytes.find(text[0]) else panic("no such wood")]
  (eggs, term) = text[2..].replace(",", "").cut('/')
  Clutch {
    wood,
    term: Term(term?.to_int() else panic("no term")),
    eggs: eggs.to_int() else panic("no eggs"),
  }
}

fn write_clutch(clutch: Clutch) -> Text {
  "{Char(wood_letters[Int(clutch.wood)])} {clutch.eggs}/{clutch.term}"
}

pub fn journal_of(game: [Text]) -> Journal { Journal { generations: game.map(it => clutches(it)) } }

// The dynasty at the game's next choice, or at its end.
pub fn after(game: [Text]) -> Dynasty { journal_of(game).replay() }

pub fn summer_in(year: Int, game: [Text]) -> Summer { summers.summer_of(after(game), year) }

// The third generation is laid in 1824 for 13 years, and so meets a 17-year brood in 1837.
pub const overlap_game: List<Text> = ["O 400/17", "O 1,000/17; O 428/4", "O 500/13"]

// The overlap of 1837 leaves 75, 150 and 75 hybrids, who emerge from 1851 to 1853. No more eggs are
// buried, so the game ends there.
pub const hybrid_game: List<Text> = overlap_game + ["", ""]

// In 1820 the wrens eat 60 of these, and the other birds eat all.
pub const four_woods_game: List<Text> = ["O 130/17; W 110/17; H 90/17; F 70/17"]

// Each generation is buried by habit's plan. Thirteen of them reach 2024.
pub fn habit_game(generations: Int) -> List<Text> {
  var game = List<Text>()
  for _ in 0..generations {
    game.push(Plan.by_habit(after(game)).to_bury().map(write_clutch).join("; "))
  }

  game
}

// This is won in 1933, and meets all ten commissions.
pub const perfect_game: List<Text> = [
  "O 400/5",
  "O 612/12",
  "O 1,753/8",
  "O 3,750/8",
  "O 540/14; W 7,620/5",
  "O 1,540/13; W 8,576/6",
  "W 13,152/7",
  "",
  "O 6,250/6; W 15,000/6",
  "O 6,250/17; W 15,000/17",
  "O 6,250/8; W 7,000/14; H 66,970/14",
  "W 7,500/15",
  "O 6,250/17; W 15,000/17; H 100,000/17",
  "W 13,300/13",
  "O 6,250/11; W 16,700/11; F 402,048/11",
  "H 32,980/6",
  "O 6,250/11; W 30,000/11; F 749,112/11",
  "O 6,250/3; W 20,800/15; F 1,200,000/3",
  "O 6,250/8; H 100,000/8; F 1,200,000/12",
  "O 6,250/11; H 100,000/11",
  "W 37,500/7; F 1,200,000/7",
  "O 6,250/7; W 37,500/7; F 1,089,002/7",
  "W 37,500/17; H 150,000/17; F 1,183,610/17",
  "O 6,250/9; W 37,500/9; H 145,600/17; F 1,200,000/9",
  "O 6,250/16; W 37,500/16; F 1,200,000/16",
  "H 200,000/14",
  "O 6,250/6; W 37,500/6; F 1,800,000/6",
  "O 6,250/17; W 37,500/17; H 200,000/17; F 1,800,000/17",
]
