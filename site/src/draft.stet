// The plan for the next burial. It's habit's until the player edits it, and then it's this tab's
// draft. `plan` is the one that's on show, and `revise` is the way to edit it.
import json { Json }
import storage
import ./dynasty { Clutch }
import ./game
import ./journal { Journal }
import ./plans { Plan }
import ./typing

// A plan as it's saved. It's only for the generation that follows these choices.
data Draft { choices: Journal, clutches: List<Clutch> }
Draft is Json

// All tabs save here, but a tab reads it only as it opens, so that each has a draft of its own.
live slot = storage.slot<Draft?>("draft", none)
var draft: Draft? = @slot.value

// Only an egg field needs the plan without the number that's being typed.
pub live before_typing = restored() else Plan.by_habit(game.dynasty)

pub live plan = typing.applied_to(@before_typing)

fn restored() -> Plan? {
  Draft { choices, clutches } = try @draft
  if choices == game.choices { Plan.restore(game.dynasty, clutches) } else { none }
}

// An edit starts from the plan on show, so it also enters any number that's being typed.
pub fn revise(change: fn(edit Plan)) {
  var revised = copy @plan
  change(edit revised)
  set(revised)
}

// With none, the plan goes back to habit's.
pub fn set(revised: Plan?) {
  @draft = revised.map(it => Draft { choices: game.choices, clutches: it.clutches })
  typing.finish()
  @slot.set(@draft)
}
