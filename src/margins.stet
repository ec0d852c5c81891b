// Reads a margin, and takes the margins out of a label such as "800 ± 5 kg".
import unicode
import ./figures { read_figure }
import ./ratio { Ratio }
import ./sheet { Kind }
import ./words { BadWording, is_number, is_unit, is_water, kilograms_in, words_of }

// The ways to write a margin's sign. The backward one is known only so that it can be refused.
pub table MarginSign | text: Str {
  plain              | "±"
  typed              | "+/-"
  backward           | "-/+"
}

pub fn has_margin(text: Str) -> Bool { MarginSign.all.any(sign => text.contains(sign.text)) }

pub fn without_leading_sign(text: Str) -> Str {
  text.trim_prefix(MarginSign.plain.text).trim_prefix(MarginSign.typed.text)
}

// A label as it would be written with no margins, so that all the rules for labels apply to it
// unchanged. Each margin is listed under its figure's position among the label's figures.
pub data Stripped { text: Text, margins: Map<Size, Ratio> }

pub fn strip_margins(label: Str) -> Stripped {
  (plain, typed, backward) =
    (MarginSign.plain.text, MarginSign.typed.text, MarginSign.backward.text)
  if label.contains(backward) {
    fail BadWording { message: "write a margin with {plain} or {typed}, and not {backward}" }
  }

  pieces = label.replace(typed, plain).split_text(plain).map(piece => copy piece)
  var text = copy pieces[0], margins = Map<Size, Ratio>()
  for piece in pieces[1..] {
    words = words_of(text)
    (number, own_unit) = last_figure(words) else fail BadWording {
      message: "a margin has to come right after its figure, as in \"800 ± 5 kg\"",
    }

    margin = read_margin(piece)
    unit = (own_unit else margin.unit) else fail needs_unit()
    if own_unit is none { refuse_percentage_of_weight(number, unit) }
    check_margin(margin, number, unit)

    figure = words.count(word => is_number(word) and word != "?") - 1
    if margins.has(figure) {
      fail BadWording { message: "a figure can have only one margin" }
    }

    margins[figure] = margin.value
    text = text.trim_end() + (if own_unit is none { " {unit}" } else { "" }) + margin.rest
  }

  Stripped { text, margins }
}

// Returns the number that the words end with, and its unit if it has one.
fn last_figure(words: [Text]) -> (Text, Text?)? {
  (number, unit): (Text, Text?) = match words.last_items(3) {
    [figure, percent, water] if percent == "%" and is_water(water) => (figure, percent)
    [.., figure, last] if is_unit(last.lower_ascii()) => (figure, last.lower_ascii())
    [.., figure] => (figure, none)
    else => return none
  }

  if is_number(number) and number != "?" { (number, unit) } else { none }
}

// `value` is in kilograms or percentage points, and `rest` is the text after the margin.
pub data Margin { value: Ratio, unit: Text?, rest: Text }

pub fn kind_of(unit: Str) -> Kind {
  if unit == "%" { :moisture } else { :weight }
}

pub fn needs_unit() -> BadWording {
  BadWording { message: "a margin needs a unit: kg, g, t or %" }
}

// Reads the number and the unit that the text starts with. Only 0 can do without a unit.
pub fn read_margin(text: Str) -> Margin {
  start = unicode.trim(text)
  if ["-", "−", "–"].any(minus => start.starts_with(minus)) {
    fail BadWording { message: "a margin can't be negative" }
  }

  number = start[..start.bytes.skip(0, number_bytes)].trim_suffix(",")
  value = Ratio.parse(number)
    else fail BadWording { message: "can't read this margin: write a number such as 5 or 0.5" }
  rest = start[number.size..]
  after = unicode.trim(rest)
  if after.strip_prefix("%") is some(more) { return Margin { value, unit: "%", rest: more } }

  (word, more) = split_letters(after)
  unit = word.lower_ascii()
  if kilograms_in(unit) is some(factor) {
    return Margin { value: value.times(factor), unit, rest: more }
  }

  if not value.is_zero() { fail needs_unit() }
  Margin { value, unit: none, rest }
}

const number_bytes = ascii_set("0123456789.,")
const letters = ascii_set_where(byte => byte.is_letter())

// Returns the letters that the text starts with, and the rest of it.
pub fn split_letters(text: Str) -> (Str, Str) {
  length = text.bytes.skip(0, letters)
  (text[..length], text[length..])
}

pub fn is_always_exact(kind: Kind, value: Ratio) -> Bool {
  match kind {
    :weight => value.is_zero()
    :moisture => value.is_hundred()
  }
}

// In "800 ± 1%" the figure would take its margin's unit, but it can only be a weight.
fn refuse_percentage_of_weight(number: Str, unit: Str) {
  if unit == "%" and Ratio.parse(number) is some(value) and value.compare(Ratio.of(100)) > 0 {
    fail BadWording { message: "{number}% is over 100%, and a weight's margin is in kg, g or t" }
  }
}

fn check_margin(margin: Margin, number: Str, unit: Str) {
  (kind, value) = read_figure(number, unit)
  if is_always_exact(kind, value) {
    fail BadWording { message: "{value.exact()}{kind.unit} is always exact, so it has no margin" }
  }

  if margin.unit is some(other) and kind_of(other) != kind {
    fail BadWording { message: "a weight's margin is in kg, g or t, and a water figure's is in %" }
  }
}
