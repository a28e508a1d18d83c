// How the game went, which is shown once it's won or over, and how to begin another.
import widgets/dialog
import ./broods { first_year, last_year }
import ./controls
import ./endings
import ./game
import ./journal { alignments, first_peak_year }
import ./playback
import ./summers

pub view Milestone() {
  year = summers.year_won(playback.summers_so_far) else return

  <p class="milestone" role="status">
    <b>"You did it: a million survived the summer of {year}."</b>

    if not game.dynasty.is_over() { " Play on to {last_year} for a louder one." }
  </p>
}

pub view Verdict() {
  live most = summers.most_survivors(playback.summers_so_far).with_noun("survivor", "survivors")
  live count = playback.summers_so_far.size.with_noun("summer", "summers")
  live years = (game.dynasty.year - first_year).with_noun("year", "years")
  live met = playback.commissions.count(it => it.status == :met)

  <section class="verdict">
    match endings.ending_of(game.dynasty) {
      :won(year) => {
        <h2>"A million voices, first heard in {year}"</h2>
        <p>"There were more than the birds could ever eat. Could you get there sooner?"</p>
      }
      :silent => {
        <h2>"The woods fell silent in {game.dynasty.year}"</h2>
        <p>
          "The birds ate the last of you. Keep your eggs together, and aim for a year when birds are few."
        </p>
      }
      :singing => <FellShort heading="Still singing in {last_year}, but short of a million"/>
      :asleep => <FellShort heading="Asleep underground in {last_year}, and short of a million"/>
    }
    <p id="totals">"Your dynasty sang for {@count} in {@years}, and its best had {@most}."</p>
    <p id="tally">"You met {@met} of {playback.commissions.size} commissions."</p>
    <div class="row">
      <button class="primary" on.click={playback.listen_from_start()}>
        "Hear the whole dynasty"
      </button>
      <button on.click={start_over(game.choices.peak_year)}>"Try the same woods again"</button>
      <controls.TakeBackButton/>
    </div>
  </section>
}

view FellShort(heading: Str) {
  <h2>{heading}</h2>
  <p>"To grow, take each bigger wood in a year when its birds are few."</p>
}

// The birds' rhythms always start somewhere else than they did in this game.
pub fn new_game() {
  shift = game.choices.peak_year + Random.below(alignments - 1) + 1 - first_peak_year
  start_over(u16(first_peak_year + shift.floor_mod(alignments)))
}

action start_over(peak_year: u16) {
  skip if running

  if not game.choices.generations.is_empty() {
    is_sure = await dialog.confirm(
      "Start again in {first_year}?",
      detail: "This dynasty and its chorus will be lost.",
      accept: "Start again",
      is_destructive: true,
    )
    if not is_sure { return }
  }

  playback.skip()
  game.start_over(peak_year)
}
