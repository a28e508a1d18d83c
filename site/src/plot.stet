// One wood in cross-section: its birds, its trees, and the broods among its roots.
import ./broods { Brood }
import ./commissions { Commission }
import ./draft
import ./game
import ./playback
import ./scenery { Stand, ground, height, width }
import ./woods { Wood }

pub view Plot(wood: Wood) {
  live colony = playback.shown.colony(wood)
  live appetite = @colony.appetite(@colony.year)
  live met = Commission.all.filter(it => @colony.has_met(it))
  live groves = if @met.is_empty() {
    ""
  } else {
    " and {@met.size.with_noun("new grove", "new groves")}"
  }

  <svg
    id="plot-{wood.name}"
    class="plot-{wood.name}"
    viewBox="0 0 {width} {height}"
    preserveAspectRatio="xMidYMax slice"
    role="img"
    aria-label="{wood.title}, with {@colony.nymphs().with_commas()} underground{@groves}"
  >
    <g class="wildlife">
      <OldTrees wood={wood}/>
      for commission in @met { <Grove commission={commission}/> }
      for number in 0..scenery.birds_for(@appetite.resident, wood) {
        <Bird wood={wood} number={2 * number} is_boom={false}/>
      }
      for number in 0..scenery.birds_for(@appetite.boom, wood) {
        <Bird wood={wood} number={2 * number + 1} is_boom={true}/>
      }
    </g>
    for brood in @colony.buried key "{brood.laid} {brood.term} {brood.is_hybrid}" {
      <Nymphs brood={brood} year={@colony.year}/>
    }
    if not playback.is_playing and not game.dynasty.is_over() { <PlannedBroods wood={wood}/> }
    if @colony.buried.min_by(it => it.due()) is some(next) {
      count = @colony.buried.filter(it => it.due() == next.due()).sum(it => it.size)
      <text x={width / 2.0} y="-11" style.translate="0px {scenery.depth(next, @colony.year)}px">
        "{count.with_commas()} due {next.due()}"
      </text>
    }
  </svg>
}

// Pale eggs show how deep the plan would bury each clutch.
view PlannedBroods(wood: Wood) {
  year = game.dynasty.year

  for clutch in draft.plan.to_bury().filter(it => it.wood == wood) key clutch.term {
    brood = Brood { laid: year, term: clutch.term, size: clutch.eggs }
    <path
      class="planned"
      d={scenery.nymphs(brood)}
      style.translate="0px {scenery.depth(brood, year)}px"
    />
  }
}

view OldTrees(wood: Wood) {
  live stand = scenery.stand(wood)

  <g>
    <Trees stand={@stand}/>
    if wood == :creek { <path class="water" d="M168 {ground - 1.0}q26 22 52 0z"/> }
  </g>
}

view Grove(commission: Commission) {
  live stand = scenery.grove(commission)

  <g class="grove"><Trees stand={@stand}/></g>
}

view Trees(stand: Stand) {
  <path class="roots" d={stand.roots}/>
  <path class="trunks" d={stand.trunks}/>
  for layer, leaves in stand.leaves key layer { <path class="leaves-{layer}" d={leaves}/> }
}

view Bird(wood: Wood, number: Int, is_boom: Bool) {
  (x, y) = scenery.bird_place(wood, number)

  <g transform="translate({x} {y}) scale({0.7 + 0.13 * F64(Int(wood))})">
    <path
      class="bird"
      class.boom={is_boom}
      style.animation-delay="{-370 * number}ms"
      d="M-8-3Q-3-5 0-1Q3-5 8-3Q3-2 0 2Q-3-2-8-3"
    />
  </g>
}

view Nymphs(brood: Brood, year: Int) {
  live dots = scenery.nymphs(brood)

  <path
    class="nymphs"
    class.hybrid={brood.is_hybrid}
    d={@dots}
    style.translate="0px {scenery.depth(brood, year)}px"
  />
}
