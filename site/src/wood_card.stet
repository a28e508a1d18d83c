// The controls for one wood's share of a generation.
import icons { Icon }
import ./draft
import ./dynasty { Clutch }
import ./egg_field { EggField }
import ./forecast
import ./game
import ./linking
import ./plans
import ./slider { Slider }
import ./term_picker { TermPicker }
import ./woods { Wood }

pub view WoodCard(wood: Wood) {
  live indexes = draft.plan.indexes_in(wood)
  live is_used = draft.plan.to_bury().any(it => it.wood == wood)

  <section
    id="plan-{wood.name}"
    class="wood"
    class.used={@is_used}
    aria-label={wood.title}
    tabindex="-1"
  >
    <header>
      <h3>{wood.title}</h3>
      <p class="room">"Room for {game.dynasty.colony(wood).free_room().with_commas()}"</p>
      <p class="rhythm">"{wood.birds} peak every {wood.period} years"</p>
      <p class="behind" role="status">
        if linking.term_refused_in(wood) is some(term) {
          "{wood.title} stays at {draft.plan.clutches[Int(wood)].term.with_noun("year", "years")}, "
          "because another of its cycles already has {term}."
        }
      </p>
    </header>
    for place, index in @indexes key place {
      <ClutchEditor index={index} label={label_for(wood, place)}/>
    }
    if @is_used and draft.plan.free_term(wood) is not none {
      <button
        class="link add"
        aria-label="Add a cycle in {wood.title}"
        on.click={draft.revise(it => it.split(wood))}
      >
        <Icon name={icons.plus}/>"Add a cycle"
      </button>
    }
  </section>
}

fn label_for(wood: Wood, place: Int) -> Text {
  if place == 0 { wood.title } else { "{wood.title}, cycle {place + 1}" }
}

view ClutchEditor(index: Int, label: Str) {
  clutch = draft.plan.clutches.get(index) else return
  spare = draft.plan.spare_for(index)

  <div class="clutch">
    <TermPicker index={index} label={label}/>
    <EggControls index={index} label={label} eggs={clutch.eggs}/>
    <Forecast clutch={clutch} siblings={draft.plan.siblings(index)}/>
    if spare > 0 {
      <button
        class="small"
        aria-label="Add spare eggs to {label}"
        on.click={draft.revise(it => it.add_spare_eggs(index))}
      >
        "Add spare eggs ({spare.with_commas()})"
      </button>
    }
  </div>
}

view EggControls(index: Int, label: Str, eggs: Int) {
  <div class="eggs">
    <Slider
      label="Share of the eggs for {label}"
      amount={eggs}
      most={draft.plan.most_eggs(index)}
      on.finger_start={egg_field.leave()}
      on.slide={draft.revise(it => it.set_eggs(index, value))}
    />
    <EggField index={index} label="Eggs in {label}"/>
    "eggs"
    if plans.is_extra(index) {
      <button
        class="icon ghost small"
        aria-label="Remove {label}"
        on.click={draft.revise(it => it.merge(index))}
      >
        <Icon name={icons.x}/>
      </button>
    }
  </div>
}

view Forecast(clutch: Clutch, siblings: List<Clutch>) {
  year = game.dynasty.year + clutch.term

  colony = game.dynasty.colony(clutch.wood)

  <p class="forecast">
    match forecast.for_clutch(colony, clutch, siblings) {
      none => {
        appetite = forecast.appetite(colony, siblings, year).with_commas()
        "No eggs here. {clutch.wood.birds} would eat the first {appetite} to emerge in {year}."
      }
      some(fate) if fate.survivors == 0 => <span class="doomed">"{year}: every one is eaten."</span>
      some(fate) => {
        "{year}: {fate.eaten.with_commas()} eaten, "
        <b>{fate.survivors.with_noun("survives", "survive")}</b>
        ". "
        if fate.interbred > 0 {
          <span class="blurred">
            "{fate.interbred.with_noun("interbreeds and loses", "interbreed and lose")} the beat. "
          </span>
        }
        <span class="payout">
          if fate.survivors == 1 {
            "It lays "
          } else {
            if fate.interbred > 0 { "The rest lay " } else { "They lay " }
            "{term_picker.strength(clutch.term)} each: "
          }
          <b>{fate.eggs.with_noun("egg", "eggs")}</b>
          "."
        </span>
      }
    }
  </p>
}
