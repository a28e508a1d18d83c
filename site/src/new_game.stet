// Beginning again, with other birds or with the same.
import widgets/dialog
import ./broods { first_year }
import ./game
import ./journal { alignments, first_peak_year }
import ./playback

// The birds' rhythms always start somewhere else than they did in this game.
pub fn with_other_birds() {
  shift = game.choices.peak_year + Random.below(alignments - 1) + 1 - first_peak_year
  start_over(u16(first_peak_year + shift.floor_mod(alignments)))
}

pub fn with_same_birds() { start_over(game.choices.peak_year) }

action start_over(peak_year: u16) {
  skip if running

  if not game.choices.generations.is_empty() {
    is_sure = await dialog.confirm(
      "Start again in {first_year}?",
      detail: "This dynasty and its chorus will be lost.",
      accept: "Start again",
      is_destructive: true,
    )
    if not is_sure { return }
  }

  playback.skip()
  game.start_over(peak_year)
}
