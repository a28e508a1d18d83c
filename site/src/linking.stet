// Choosing a term, which moves every wood's first cycle while the woods' terms are linked.
import storage
import ./broods { Term }
import ./draft
import ./plans
import ./woods { Wood }

live setting = storage.slot("are_terms_linked", true)

pub live is_on = @setting.value

// The term that was last chosen for every wood at once, in this generation.
var linked_term: Term? = none

pub fn set_on(is_wanted: Bool) { @setting.set(is_wanted) }

pub fn choose_term(index: Int, term: Term) {
  if @is_on and not plans.is_extra(index) {
    draft.revise(it => it.set_term_everywhere(term))
    @linked_term = term
  } else {
    draft.revise(it => it.set_term(index, term))
    if not plans.is_extra(index) { @linked_term = none }
  }
}

// The term that the other woods moved to, if this one couldn't because its other cycle has it.
pub fn term_refused_in(wood: Wood) -> Term? {
  term = try @linked_term
  if @is_on and not draft.plan.allows_term(Int(wood), term) { term } else { none }
}

pub fn drop_notice() { @linked_term = none }
