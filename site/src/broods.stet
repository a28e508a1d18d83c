// A brood's life, from the clutch of eggs that it starts as to its one summer above ground.

// The great 13-year and 17-year broods met in 1803, and not again until 2024.
pub const first_year = 1803
pub const last_year = 2024
pub const longest_term = 17

pub type Year = Int where first_year <= it <= last_year

// A number of cicadas, or of their eggs.
pub type Count = Int where it >= 0

// How many years a brood spends underground.
pub type Term = Int where 1 <= it <= longest_term

// A brood of hybrids is one that interbreeding laid, and not the player.
pub data Brood { laid: Year, term: Term, size: Count, is_hybrid: Bool = false }

pub fn Brood.due(self) -> Int { @laid + @term }

pub type Emergence {
  pub readonly brood: Brood,
  pub readonly year: Year,
  pub readonly eaten: Count,
  pub readonly survivors: Count,
}
  // A brood emerges exactly its chosen number of years after laying.
  claim @year == @brood.laid + @brood.term
  // Survivors plus losses equal the number that emerged.
  claim @survivors + @eaten == @brood.size

pub fn Brood.emerge(self, year: Year, eaten: Count) -> Emergence {
  proved require year == @due() and eaten <= @size

  Emergence { brood: self, year, eaten, survivors: @size - eaten }
}

// How many eggs ten adults lay. A longer term makes them stronger.
pub fn eggs_per_ten(term: Term) -> Count { 8 + 2 * term }

pub fn eggs_from(adults: Count, term: Term) -> Count { adults * eggs_per_ten(term) / 10 }

pub proof fn longer_terms_lay_more(adults: u32, shorter: Term, longer: Term) {
  require adults >= 5 and shorter < longer
  claim eggs_from(adults, shorter) < eggs_from(adults, longer)
}

expect eggs_from(100, 1) == 100
expect eggs_from(100, 17) == 420
expect eggs_from(3, 13) == 10
