// The number that's being typed in an egg field. It's never saved, but the plan on show follows it,
// so that nothing moves under the press that leaves the field.
import ./game
import ./journal { Journal }
import ./plans { Plan }

// The eggs for the clutch at `index`, in the generation that follows these choices.
data Typed { choices: Journal, index: Int, eggs: Int }

var latest: Typed? = none

pub fn is_under_way() -> Bool { @latest is not none }

pub fn is_in(index: Int) -> Bool { @latest?.index == index }

// `number` is none for text that isn't one, which leaves the plan as it was before the typing.
pub fn follow(index: Int, number: Int?) {
  @latest = number.map(eggs => Typed { choices: game.choices, index, eggs })
}

pub fn finish() { @latest = none }

// Only the latest number is applied, so one that was passed on the way takes no eggs from the other
// clutches. It's left out once another tab has changed the game.
pub fn applied_to(take plan: Plan) -> Plan {
  if @latest is some(typed) and typed.choices == game.choices {
    plan.set_eggs(typed.index, typed.eggs)
  }

  plan
}
