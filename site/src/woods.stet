// The four woods. Each has more room than the one before, and hungrier birds.
import ./broods { Count }

// `starting_room` is how many nymphs the roots can feed at once, until a commission adds trees. The
// birds eat `usual_appetite` cicadas in an average summer, and peak once every `period` years.
pub table Wood | title: Str | starting_room: Count | birds: Str | usual_appetite: Count
    | period: Count {
  orchard | "Orchard"       | 2_500     | "Wrens"   | 150     | 4
  creek   | "Willow Creek"  | 15_000    | "Jays"    | 5_000   | 6
  ridge   | "Hickory Ridge" | 100_000   | "Cuckoos" | 40_000  | 9
  forest  | "Old Forest"    | 1_200_000 | "Crows"   | 400_000 | 14
}
