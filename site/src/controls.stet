// The bar that says what to do next, and has the buttons for it.
import icons { Icon }
import ./game

pub view Controls() {
  <div class="controls"><Choosing/></div>
}

view Choosing() {
  spare = game.plan.spare()
  placed = game.plan.placed()

  <hgroup>
    <h2>"You have {game.dynasty.eggs.with_noun("egg", "eggs")} to invest"</h2>
    if spare > 0 {
      <p class="lost">"You'll lose {spare.with_noun("egg", "eggs")} left unburied."</p>
    } else {
      <p>
        "Pick a column for the years underground. Gold above the birds survives, and a longer wait lays more."
      </p>
    }
  </hgroup>
  <div class="buttons">
    <button id="bury" class="primary" disabled={not game.can_bury} on.click={game.bury()}>
      <Icon name={icons.shovel}/>"Bury {placed.with_noun("egg", "eggs")}"
    </button>
  </div>
}
