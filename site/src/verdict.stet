// How the game went, which is shown once it's won or over.
import ./broods { first_year, last_year }
import ./controls
import ./endings
import ./game
import ./new_game
import ./playback
import ./summers

pub view Milestone() {
  year = summers.year_won(playback.summers_so_far) else return

  <p class="milestone" role="status">
    <b>"You did it: a million survived the summer of {year}."</b>

    if not game.dynasty.is_over() { " Play on to {last_year} for a louder one." }
  </p>
}

pub view Verdict() {
  live most = summers.most_survivors(playback.summers_so_far).with_noun("survivor", "survivors")
  live count = playback.summers_so_far.size.with_noun("summer", "summers")
  live years = (game.dynasty.year - first_year).with_noun("year", "years")
  live met = playback.commissions.count(it => it.status == :met)

  <section class="verdict">
    match endings.ending_of(game.dynasty) {
      :won(year) => {
        <h2>"A million voices, first heard in {year}"</h2>
        <p>"There were more than the birds could ever eat. Could you get there sooner?"</p>
      }
      :silent => {
        <h2>"The woods fell silent in {game.dynasty.year}"</h2>
        <p>
          "The birds ate the last of you. Keep your eggs together, and aim for a year when birds are few."
        </p>
      }
      :singing => <FellShort heading="Still singing in {last_year}, but short of a million"/>
      :asleep => <FellShort heading="Asleep underground in {last_year}, and short of a million"/>
    }
    <p id="totals">"Your dynasty sang for {@count} in {@years}, and its best had {@most}."</p>
    <p id="tally">"You met {@met} of {playback.commissions.size} commissions."</p>
    <div class="row">
      <button class="primary" on.click={playback.listen_from_start()}>
        "Hear the whole dynasty"
      </button>
      <button on.click={new_game.with_same_birds()}>"Try the same woods again"</button>
      <controls.TakeBackButton/>
    </div>
  </section>
}

view FellShort(heading: Str) {
  <h2>{heading}</h2>
  <p>"To grow, take each bigger wood in a year when its birds are few."</p>
}
