// A whole number in a field, which is shown with commas and may be typed with or without them.
import unicode

// A field leaves alone any text that reads as its value. The spelling is part of this value, so
// that "1000" gives way to "1,000".
pub type Numeral { pub readonly number: Int, spelling: Text }

pub fn Numeral.new(number: Int) -> Numeral { Numeral { number, spelling: number.with_commas() } }

pub Numeral is Shown {
  fn text(self) -> Text { @spelling }
}

pub Numeral is FromText {
  fn read(text: Str) -> Numeral? {
    var plain = ""
    for character in text.trim().replace(",", "").chars {
      // A keyboard may have the digits of its own script.
      if unicode.digit_value(character) is some(digit) {
        plain += "{digit}"
      } else {
        plain.push_char(character)
      }
    }

    Numeral { number: try plain.to_int(), spelling: text }
  }
}
