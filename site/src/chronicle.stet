// The centuries as a waveform: flat where the woods were silent, and swelling at each summer.
import icons { Icon }
import ./board
import ./broods { first_year, last_year }
import ./commissions { Commission }
import ./game
import ./playback
import ./score
import ./standings { Standing }
import ./summers { Summer }

// The drawing has one unit for each year, and this many to spare at each end.
const margin = 3
const span = last_year - first_year + 2 * margin

pub view Chronicle() {
  live now = playback.shown.year
  live buried = playback.shown.colonies.flat_map(it => it.buried)

  <section class="chronicle" aria-label="The centuries">
    <button
      disabled={playback.is_playing or game.dynasty.year == first_year}
      on.click={playback.listen_from_start()}
    >
      <Icon name={icons.play}/>"Hear it all"
    </button>
    <div class="track">
      <ol aria-label="Commissions on the timeline">
        for standing in playback.commissions { <Pin standing={standing}/> }
      </ol>
      <svg
        viewBox="{first_year - margin} -29 {span} 58"
        preserveAspectRatio="none"
        role="img"
        aria-label="{playback.summers_so_far.size.with_noun("summer", "summers")} so far"
      >
        for commission in Commission.all { <path class="stem" d="M{commission.year} -29V0"/> }
        <path class="future" d="M{@now} 0H{last_year}"/>
        <path class="past" d="M{first_year} 0H{@now}"/>
        for summer in playback.summers_so_far { <Burst summer={summer}/> }
        for index, brood in @buried key index { <path class="due" d="M{brood.due()} 0h0"/> }
        <path class="now" d="M{@now} -29V29"/>
      </svg>
      for year in [first_year, 1850, 1900, 1950, last_year] {
        <span style.left="{percent_along(year)}%">"{year}"</span>
      }
    </div>
  </section>
}

fn percent_along(year: Int) -> F64 { 100.0 * F64(year - first_year + margin) / F64(span) }

view Pin(standing: Standing) {
  commission = standing.commission

  <li
    aria-label="{commission.year} {commission.wood.title}: {standing.status.title}"
    style.left="{percent_along(commission.year)}%"
  >
    <board.Mark status={standing.status}/>
  </li>
}

view Burst(summer: Summer) {
  <g data-tip="{summer.year}: {summer.survivors().with_commas()} of {summer.emerged().with_commas()} survived">
    <path class="emerged" d={burst(summer.year, summer.emerged())}/>
    <path class="survived" d={burst(summer.year, summer.survivors())}/>
  </g>
}

fn burst(year: Int, count: Int) -> Text {
  size = score.magnitude(F64(count))
  reach = (8.0 * size + 17.0 * size.powi(3)).to_fixed(1)
  "M{year - 3} 0Q{year} 0 {year} -{reach}Q{year} 0 {year + 3} 0Q{year} 0 {year} {reach}Q{year} 0 {year - 3} 0"
}
