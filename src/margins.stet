// Reads margins, from a label such as "800 ± 5 kg" or a line such as "margins: 0.5 kg, 0.1%".
import unicode
import ./diagram { Diagram }
import ./figures { read_figure }
import ./grid { Grid, Point, Problem }
import ./labels { is_stacked, phrases }
import ./ratio { Ratio }
import ./sheet { Kind }
import ./wording { read_wording }
import ./words { BadWording, is_number, is_unit, is_water, kilograms_in, mentions_figure, words_of }

// A label as it would be written with no margins, so that all the rules for labels apply to it
// unchanged. Each margin is listed under its figure's position among the label's figures.
pub data Stripped { text: Text, margins: Map<Size, Ratio> }

pub fn has_margin(text: Str) -> Bool { ["±", "+/-", "-/+"].any(sign => text.contains(sign)) }

pub fn strip_margins(label: Str) -> Stripped {
  if label.contains("-/+") {
    fail BadWording { message: "write a margin with ± or +/-, and not -/+" }
  }

  pieces = label.replace("+/-", "±").split_text("±").map(piece => copy piece)
  var text = copy pieces[0], margins = Map<Size, Ratio>()
  for piece in pieces[1..] {
    words = words_of(text)
    (number, own_unit) = last_figure(words) else fail BadWording {
      message: "a margin has to come right after its figure, as in \"800 ± 5 kg\"",
    }

    margin = read_margin(piece)
    unit = (own_unit else margin.unit) else fail needs_unit()
    if own_unit is none { refuse_percentage_of_weight(number, unit) }
    check_margin(margin, number, unit)

    figure = words.count(word => is_number(word) and word != "?") - 1
    if margins.has(figure) {
      fail BadWording { message: "a figure can have only one margin" }
    }

    margins[figure] = margin.value
    text = text.trim_end() + (if own_unit is none { " {unit}" } else { "" }) + margin.rest
  }

  Stripped { text, margins }
}

// Returns the number that the words end with, and its unit if it has one.
fn last_figure(words: [Text]) -> (Text, Text?)? {
  (number, unit): (Text, Text?) = match words.last_items(3) {
    [figure, percent, water] if percent == "%" and is_water(water) => (figure, percent)
    [.., figure, last] if is_unit(last.lower_ascii()) => (figure, last.lower_ascii())
    [.., figure] => (figure, none)
    else => return none
  }

  if is_number(number) and number != "?" { (number, unit) } else { none }
}

// `value` is in kilograms or percentage points, and `rest` is the text after the margin.
data Margin { value: Ratio, unit: Text?, rest: Text }

fn kind_of(unit: Str) -> Kind {
  if unit == "%" { :moisture } else { :weight }
}

fn needs_unit() -> BadWording {
  BadWording { message: "a margin needs a unit: kg, g, t or %" }
}

// Reads the number and the unit that the text starts with. Only 0 can do without a unit.
fn read_margin(text: Str) -> Margin {
  start = unicode.trim(text)
  if ["-", "−", "–"].any(minus => start.starts_with(minus)) {
    fail BadWording { message: "a margin can't be negative" }
  }

  number = start[..start.bytes.skip(0, number_bytes)].trim_suffix(",")
  value = Ratio.parse(number)
    else fail BadWording { message: "can't read this margin: write a number such as 5 or 0.5" }
  rest = start[number.size..]
  after = unicode.trim(rest)
  if after.strip_prefix("%") is some(more) { return Margin { value, unit: "%", rest: more } }

  length = after.bytes.skip(0, letters)
  unit = after[..length].lower_ascii()
  if kilograms_in(unit) is some(factor) {
    return Margin { value: value.times(factor), unit, rest: after[length..] }
  }

  if not value.is_zero() { fail needs_unit() }
  Margin { value, unit: none, rest }
}

const number_bytes = ascii_set("0123456789.,")
const letters = ascii_set_where(byte => byte.is_letter())

fn is_always_exact(kind: Kind, value: Ratio) -> Bool {
  match kind {
    :weight => value.is_zero()
    :moisture => value.is_hundred()
  }
}

// In "800 ± 1%" the figure would take its margin's unit, but it can only be a weight.
fn refuse_percentage_of_weight(number: Str, unit: Str) {
  if unit == "%" and Ratio.parse(number) is some(value) and value.compare(Ratio.of(100)) > 0 {
    fail BadWording { message: "{number}% is over 100%, and a weight's margin is in kg, g or t" }
  }
}

fn check_margin(margin: Margin, number: Str, unit: Str) {
  (kind, value) = read_figure(number, unit)
  if is_always_exact(kind, value) {
    fail BadWording { message: "{value.exact()}{kind.unit} is always exact, so it has no margin" }
  }

  if margin.unit is some(other) and kind_of(other) != kind {
    fail BadWording { message: "a weight's margin is in kg, g or t, and a water figure's is in %" }
  }
}

// The margins of the figures that have none of their own.
pub type Defaults { by_kind: Map<Kind, Ratio> }

pub fn Defaults.new(grid: Grid) -> Defaults {
  lines = grid.margins_lines()
  (span, text) = lines.first() else return Defaults { by_kind: Map() }
  at = Point { row: span.start.row, column: 0 }
  if lines.get(1) is some((second, _)) {
    message = "there's already a margins line, on line {at.row + 1}"
    fail Problem { at: Point { row: second.start.row, column: 0 }, message }
  }

  by_kind = read_parts(text) catch bad {
    fail Problem { at, message: "{bad.message}. Write a line such as \"margins: 0.5 kg, 0.1%\"" }
  }

  Defaults { by_kind }
}

fn read_parts(text: Str) -> Map<Kind, Ratio> {
  var by_kind = Map<Kind, Ratio>(), rest = copy text
  loop {
    margin = read_margin(unicode.trim(rest).trim_prefix("±").trim_prefix("+/-"))
    kind = kind_of(margin.unit else fail needs_unit())
    if by_kind.has(kind) {
      fail BadWording { message: "there are two margins of one kind" }
    }

    by_kind[kind] = margin.value

    var after = unicode.trim(margin.rest)
    word = after[..after.bytes.skip(0, letters)]
    if kind == :moisture and is_water(word) { after = unicode.trim(after[word.size..]) }
    if after.is_empty() { return by_kind }

    // Two blanks end a label, so what comes after them may be a measurement beside an arrow.
    between = margin.rest[..margin.rest.size - after.size]
    if not after.starts_with(",")
        and unicode.split_where(between, char => not char.is_space()).any(is_wide) {
      fail BadWording {
        message: "\"{after}\" could be a label. If it is, move it, and if it's a margin, put a comma "
          + "before it",
      }
    }

    rest = copy after.trim_prefix(",")
  }
}

fn is_wide(blanks: Str) -> Bool { unicode.display_width(blanks) > 1 or blanks.has('\t') }

// Refuses text in the drawing that may have been meant as a margins line, or as the rest of one.
pub fn refuse_margins_in_drawing(diagram: Diagram) {
  lines = diagram.grid.margins_lines()
  for span in phrases(diagram) {
    (at, text) = (span.start, diagram.grid.text_at(span))
    is_under_line = lines.any(((line, _)) => line.start.row < at.row and is_stacked(line, span))
    if is_under_line and is_only_figure(text) {
      message = "\"{text}\" could be one more margin. Put it on the margins line, or leave a blank "
        + "line under that"
      fail Problem { at, message }
    }

    if starts_with_margin(text)
        and mentions_figure(text)
        and not diagram.steps.any(step => step.span.start.row == at.row) {
      message =
        "\"{text}\" looks like a margins line. Write one such as \"margins: 0.5 kg, 0.1%\", "
          + "or give the stream another name"
      fail Problem { at, message }
    }
  }
}

// A label that can't be read is refused later, with its own reason.
fn is_only_figure(label: Str) -> Bool {
  wording = read_wording(label) catch _ { return false }
  wording.figures is [figure]
    and figure.margin is none
    and wording.name.is_empty()
    and not wording.is_product
}

fn starts_with_margin(label: Str) -> Bool {
  inner = unicode.trim_where(label, unicode.is_punctuation_or_symbol)
  unicode.split_prefix_where(inner, unicode.is_letter).0.lower_ascii() is "margin" | "margins"
}

pub fn Defaults.margin_of(self, kind: Kind, value: Ratio) -> Ratio {
  if is_always_exact(kind, value) { Ratio.of(0) } else { @by_kind.get(kind) else Ratio.of(0) }
}
