// The four woods side by side, in the year that's being shown.
import icons { Icon }
import ./board
import ./broods { first_year }
import ./commissions
import ./playback
import ./plot { Plot }
import ./score
import ./standings { Standing }
import ./summers { Summer }
import ./swarms { Swarms }
import ./woods { Wood }

pub view Scene() {
  <section class="scene" aria-label="The woods" tabindex="-1">
    <div class="picture">
      <div class="glow" style.opacity={score.magnitude(F64(playback.summer.emerged()))}></div>
      <svg class="hills" viewBox="0 0 1200 280" preserveAspectRatio="none" aria-hidden="true">
        <path d="M0 138Q110 104 250 130T520 112T830 92T1200 96V176H0"/>
        <path d="M0 158Q160 132 330 154T660 132T960 136T1200 122V176H0"/>
      </svg>
      <div class="soil"></div>
      for wood in Wood.all { <Plot wood={wood}/> }
      if not playback.summer.swarms.is_empty() {
        <Swarms
          key="{playback.summer.year} {playback.summer.survivors()}"
          summer={playback.summer}
        />
      }
    </div>
    <p id="year">"{playback.shown.year}"</p>
    <p id="report" role="status">
      if report(playback.summer) is some(text) { <span>{text}</span> }
      for standing in playback.commissions.filter(it => it.commission.year == playback.shown.year) {
        <span class="result">{result_of(standing)}</span>
      }
    </p>
    // This is kept away from the other buttons, so that a late click on it does no harm.
    if playback.is_playing {
      <button class="small" autofocus on.click={playback.skip()}>
        <Icon name={icons.skip_forward}/>"Skip"
      </button>
    }
  </section>
}

fn report(summer: Summer) -> Text? {
  if summer.year == first_year { return "A few eggs, and all the time in the world." }
  if summer.swarms.is_empty() { return none }

  interbred = summer.interbred()
  "{summers.describe(summer.survivors())}: {summer.emerged().with_commas()} emerged, "
    + "{summer.eaten().with_commas()} eaten, {summer.survivors().with_commas()} survived."
    + (if interbred > 0 { " {interbred.with_commas()} interbred." } else { "" })
}

fn result_of(standing: Standing) -> Text {
  commission = standing.commission
  "{commission.wood.title} commission: "
    + "{board.describe(standing).lower_ascii()} of {commission.wanted.with_commas()}."
    + if standing.status == :met {
      " New trees make room for {commissions.reward(commission.wood).with_commas()} more."
    } else {
      ""
    }
}
