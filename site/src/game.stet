// The game in progress: the journal that all tabs share, and the moves that change it. The plan for
// the next burial is in draft.stet.
import storage
import ./draft
import ./journal { Journal }
import ./linking
import ./plans { Plan }
import ./riding

live saved = storage.slot("journal", Journal {}, on.outside_change: catch_up())

pub live choices = @saved.value
pub live dynasty = @choices.replay()

// A generation can bury nothing only if older broods will carry the dynasty on.
pub live can_bury = not @dynasty.is_over() and draft.plan.placed() + @dynasty.nymphs() > 0

// Returns whether the plan was buried.
pub fn bury() -> Bool {
  @can_bury
    and save(Journal { ..@choices, generations: @choices.generations + [draft.plan.to_bury()] })
}

pub fn take_back() {
  var earlier = copy @choices
  clutches = earlier.generations.pop() else return
  if save(earlier) { draft.set(Plan.for_clutches(@dynasty, clutches)) }
}

pub fn start_over(peak_year: u16) { _ = save(Journal { peak_year }) }

// A tab that was frozen may have missed another's saves. Then this returns false, and the tab takes
// up the newer game instead of saving over it.
fn save(changed: Journal) -> Bool {
  shown = copy @choices
  is_saved = @saved.change(newest => {
    if newest != shown { return false }
    newest = changed
    true
  })

  if is_saved {
    draft.set(none)
    drop_notices()
  } else {
    catch_up()
  }

  is_saved
}

// Another tab has changed the game.
fn catch_up() {
  riding.stop()
  drop_notices()
}

// These are about one generation's plan.
fn drop_notices() {
  riding.drop_notice()
  linking.drop_notice()
}
