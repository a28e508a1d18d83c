// The game in progress: the saved journal, and the plan that's being drafted.
import json { Json }
import storage
import ./dynasty { Clutch }
import ./journal { Journal }
import ./linking
import ./plans { Plan }
import ./riding
import ./woods { Wood }

// A plan that the player has changed. It's only for the generation that follows these choices.
data Draft { choices: Journal, clutches: List<Clutch> }
Draft is Json

// What the draft will be, once the number in this clutch's field is entered.
data Typing { index: Int, draft: Draft }

live saved = storage.slot("journal", Journal {}, on.outside_change: catch_up())
live saved_draft = storage.slot<Draft?>("draft", none)

// Each tab has a draft of its own, which starts as the last one that was saved.
var draft: Draft? = @saved_draft.value

// The plan follows a number as it's typed, so that nothing moves under the press that leaves its
// field.
var typing: Typing? = none

pub live choices = @saved.value
pub live dynasty = @choices.replay()
live entered_plan = plan_from(@draft) else Plan.by_habit(@dynasty)
pub live plan = plan_from(@typing?.draft) else @entered_plan

fn plan_from(kept: Draft?) -> Plan? {
  drafted = try kept
  if drafted.choices == @choices { Plan.restore(@dynasty, drafted.clutches) } else { none }
}

fn draft_of(revised: Plan) -> Draft { Draft { choices: @choices, clutches: revised.clutches } }

fn set_draft(revised: Plan?) {
  @draft = revised.map(it => draft_of(it))
  @typing = none
  @saved_draft.set(@draft)
}

pub fn revise(change: fn(edit Plan)) {
  var revised = copy @plan
  change(edit revised)
  set_draft(revised)
}

pub fn set_eggs(index: Int, eggs: Int) { revise(it => it.set_eggs(index, eggs)) }

// Each key starts again from the entered plan, so that a number that's only passed on the way takes
// no eggs from the other clutches. `eggs` is none for text that isn't a number.
pub fn type_eggs(index: Int, eggs: Int?) {
  @typing = eggs.map(number => {
    var revised = copy @entered_plan
    revised.set_eggs(index, number)
    Typing { index, draft: draft_of(revised) }
  })
}

// This stays as it was while its field is typed in, since a new value would replace the text.
pub fn eggs_for_field(index: Int) -> Int {
  if @typing?.index == index {
    @entered_plan.clutches[index].eggs
  } else {
    @plan.clutches[index].eggs
  }
}

// A click on a slider moves it before the field is left. That has entered the number already, and
// entering it again would undo the click.
pub fn enter_eggs(index: Int, eggs: Int) {
  if @typing is not none { set_eggs(index, eggs) }
}

pub fn add_spare_eggs(index: Int) { revise(it => it.add_spare_eggs(index)) }

pub fn split(wood: Wood) { revise(it => it.split(wood)) }

pub fn merge(index: Int) { revise(it => it.merge(index)) }

// A generation can bury nothing only if older broods will carry the dynasty on.
pub live can_bury = not @dynasty.is_over() and @plan.placed() + @dynasty.nymphs() > 0

// Returns whether the plan was buried.
pub fn bury() -> Bool {
  @can_bury and save(Journal { ..@choices, generations: @choices.generations + [@plan.to_bury()] })
}

pub fn take_back() {
  var earlier = copy @choices
  clutches = earlier.generations.pop() else return
  if save(earlier) { set_draft(Plan.for_clutches(@dynasty, clutches)) }
}

pub fn start_over(peak_year: u16) { _ = save(Journal { peak_year }) }

// A tab that was frozen may have missed another's saves. Then this returns false, and the tab takes
// up the newer game instead of saving over it.
fn save(changed: Journal) -> Bool {
  shown = copy @choices
  is_saved = @saved.change(newest => {
    if newest != shown { return false }
    newest = changed
    true
  })

  if is_saved {
    set_draft(none)
    drop_notices()
  } else {
    catch_up()
  }

  is_saved
}

// Another tab has changed the game.
fn catch_up() {
  riding.stop()
  drop_notices()
}

// These are about one generation's plan.
fn drop_notices() {
  riding.drop_notice()
  linking.drop_notice()
}
