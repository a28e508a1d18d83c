// A chart of the birds' appetite in the years ahead, whose columns choose a clutch's term.
import icons { Icon }
import ./broods { Term }
import ./commissions { shortest_counting_term }
import ./draft
import ./forecast { TermForecast }
import ./game
import ./linking
import ./woods { Wood }

pub fn strength(term: Term) -> Text { (F64(broods.eggs_per_ten(term)) / 10.0).to_fixed(1) }

pub view TermPicker(index: Int, label: Str) {
  live clutch = draft.plan.clutches[index]
  live columns =
    forecast.for_each_term(game.dynasty.colony(@clutch.wood), draft.plan.siblings(index))
  live tallest = @columns.map(it => max(it.appetite.total(), it.company + @clutch.eggs)).max()

  <div class="picker" role="radiogroup" aria-label="Years underground in {label}">
    for ahead in @columns {
      <label class="term">
        <input
          type="radio"
          name="term-{index}"
          aria-label="{ahead.term.with_noun("year", "years")} in {label}"
          data-tip={tip(ahead, @clutch.wood)}
          checked={ahead.term == @clutch.term}
          disabled={not draft.plan.allows_term(index, ahead.term)}
          on.change={linking.choose_term(index, ahead.term)}
        />
        if commissions.due_in(@clutch.wood, ahead.year) is not none { <CommissionMark/> }
        <Column ahead={ahead} eggs={@clutch.eggs} tallest={@tallest else 1}/>
        <span class="years">"{ahead.term}"</span>
      </label>
    }
  </div>
}

// The birds stand in front of the cicadas, so whatever shows above them survives. The birds share
// their meal, so the clutch stands on the part of it that's taken from its company.
view Column(ahead: TermForecast, eggs: Int, tallest: Int) {
  fn percent(count: Int) -> F64 { (100.0 * F64(count) / F64(tallest)).round_to(1) }

  <span class="column">
    <span class="pile" style.translate="0px {-percent(eggs)}%">
      <span class="company" style.height="{percent(ahead.company)}%"></span>
    </span>
    <span class="pile" style.translate="0px {-percent(ahead.company_eaten(eggs))}%">
      <span class="cicadas" style.height="{percent(eggs)}%"></span>
    </span>
    <span class="pile">
      <span class="resident" style.height="{percent(ahead.appetite.resident)}%"></span>
      <span class="boom" style.height="{percent(ahead.appetite.boom)}%"></span>
    </span>
  </span>
}

view CommissionMark() {
  <span class="wanted"><Icon name={icons.star}/></span>
}

fn tip(ahead: TermForecast, wood: Wood) -> Text {
  var text = "{ahead.year}: {wood.birds} eat up to {ahead.appetite.total().with_commas()}."
  if ahead.company > 0 {
    text += " Another {ahead.company.with_noun("emerges", "emerge")} here."
  }

  text += " Each survivor lays {strength(ahead.term)} eggs."
  commission = commissions.due_in(wood, ahead.year) else return text
  text += " A commission wants {commission.wanted.with_commas()} survivors"
  if ahead.term >= shortest_counting_term { return text + "." }
  text + ", but a term under {shortest_counting_term} years doesn't count."
}

pub view Legend() {
  <ul class="legend" aria-label="Key to the charts">
    <li><span class="cicadas"></span>"Survivors"</li>
    <li><span class="resident"></span>"Birds' appetite"</li>
    <li><span class="boom"></span>"A boom that you fed"</li>
    <li><span class="company"></span>"An overlapping brood"</li>
    <li><CommissionMark/>"A commission"</li>
  </ul>
}
