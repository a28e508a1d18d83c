// The field in which a cycle's eggs are typed. Each key goes to typing.stet, and Enter or leaving
// the field enters the number in the draft. For text that it can't read, Stet itself shows a notice
// and puts the field's value back.
import browser
import unicode
import ./draft
import ./typing

pub view EggField(index: Int, label: Str) {
  // A field's own `on.input` would rewrite its text at each key, so this hears it from outside.
  <span on.input={typing.follow(index, number_typed(event))}>
    // The id is for `press_enter_in`, since a change can only be reported by a field's id.
    <input
      id="eggs-{index}"
      inputmode="numeric"
      aria-label={label}
      value={Numeral(eggs_to_show(index))}
      on.change={enter(index, value.number)}
    />
  </span>
}

fn number_typed(event: TextEvent) -> Int? {
  field = try browser.event_of(event.handle)?.target?.as<HTMLInputElement>()
  Numeral.read(field.value)?.number
}

// This stays as it was while its field is typed in, since a new value would replace the text.
fn eggs_to_show(index: Int) -> Int {
  plan = if typing.is_in(index) { draft.before_typing } else { draft.plan }
  plan.clutches[index].eggs
}

// A click on a slider moves it before the field is left. That has entered the number already, and
// entering it again would undo the click.
fn enter(index: Int, eggs: Int) {
  if typing.is_under_way() { draft.revise(it => it.set_eggs(index, eggs)) }
}

// A finger on a slider leaves the focus where it was, so a field would keep whatever was typed.
// This takes the focus from whatever has it. The page's only text fields are egg fields.
pub action leave() {
  restart if running

  focused = document.active_element?.as<HTMLElement>() else return
  if focused.as<HTMLInputElement>() is some(field) and field.type == "text" {
    await press_enter_in(field)
  }

  focused.blur()
}

// Does what Enter would. A field gives up text that it can't read only if it hears of the change
// before it loses the focus, and from a `blur` alone it would hear too late.
fn press_enter_in(field: HTMLInputElement) {
  // The slide may give this field a new number, which replaces its text and clears its notice. So
  // that's drawn first, and then the text is put back to be judged.
  typed = field.value
  await next_draw()
  field.value = typed

  Window.report_change(field.id)
  await Window.wait_for(["change"])
}

// A whole number, which is shown with commas and may be typed with or without them. A field leaves
// alone any text that reads as its value. The spelling is part of this value, so that "1000"
// gives way to "1,000".
type Numeral { number: Int, spelling: Text }

fn Numeral.new(number: Int) -> Numeral { Numeral { number, spelling: number.with_commas() } }

Numeral is Shown {
  fn text(self) -> Text { @spelling }
}

Numeral is FromText {
  fn read(text: Str) -> Numeral? {
    var plain = ""
    for character in text.trim().replace(",", "").chars {
      // A keyboard may have the digits of its own script.
      if unicode.digit_value(character) is some(digit) {
        plain += "{digit}"
      } else {
        plain.push_char(character)
      }
    }

    Numeral { number: try plain.to_int(), spelling: text }
  }
}
