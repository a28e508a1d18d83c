// The bar that says what to do next, and has the buttons for it.
import icons { Icon }
import ./draft
import ./forecast
import ./game
import ./playback
import ./riding

pub view Controls() {
  <div class="controls" tabindex="-1">
    <hgroup>
      if playback.is_playing { <Waiting/> } else { <Advice/> }
      <p id="stopped" class="lost" role="status">
        if not playback.is_playing and not riding.stopped_for.is_empty() { {why_stopped()} }
      </p>
    </hgroup>
    <div class="buttons">
      <TakeBackButton/>
      <RideButton/>
      <BuryButton/>
    </div>
  </div>
}

fn why_stopped() -> Text {
  names = riding.stopped_for.map(it => "the {it.wood.title} commission of {it.year}").join(" and ")
  "The ride stopped, because habit's plan would spoil {names}, which burying nothing would meet."
}

view Waiting() {
  if playback.summer.swarms.is_empty() {
    <h2>"The woods are silent"</h2>
    <p>"Your fortune is underground, sipping at the roots."</p>
  } else {
    <h2>"Listen"</h2>
    <p>"The chorus swells as they emerge, and thins as the birds eat."</p>
  }
}

view Advice() {
  spare = draft.plan.spare()

  payout = forecast.payout(game.dynasty, draft.plan)

  <h2>"You have {game.dynasty.eggs.with_noun("egg", "eggs")} to invest"</h2>
  <p id="payout" class.lost={payout < draft.plan.placed()}>
    "This plan returns {payout.with_commas()}"
  </p>
  if spare > 0 and draft.plan.fills_every_wood() {
    <p>"Every wood is full, so there's no room for the other {spare.with_commas()}."</p>
  } else if spare > 0 {
    <p class="lost">"You'll lose {spare.with_noun("egg", "eggs")} left unburied."</p>
  } else {
    <p>
      "Pick a column for the years underground. Gold above the birds survives, and a longer wait lays more."
    </p>
  }
}

pub view TakeBackButton() {
  <button
    class="ghost"
    disabled={playback.is_playing or game.choices.generations.is_empty()}
    on.click={game.take_back()}
  >
    <Icon name={icons.undo_2}/>"Take back"
  </button>
}

view RideButton() {
  <button
    class="ride"
    data-tip="Bury this plan, and let each generation repeat its parents' term"
    disabled={not riding.is_on and (playback.is_playing or not game.can_bury)}
    on.click={playback.toggle_riding()}
  >
    <Icon name={if riding.is_on { icons.hand } else { icons.repeat }}/>
    if riding.is_on { "Stop riding" } else { "Let it ride" }
  </button>
}

view BuryButton() {
  <button
    id="bury"
    class="primary"
    disabled={playback.is_playing or not game.can_bury}
    on.click={playback.bury()}
  >
    <Icon name={icons.shovel}/>
    if playback.is_playing { "Bury" } else { "Bury {draft.plan.placed().with_noun("egg", "eggs")}" }
  </button>
}
