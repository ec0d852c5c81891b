// Reads the margins line, such as "margins: 0.5 kg, 0.1%".
import unicode
import ./grid { Grid, Point, Problem }
import ./margins {
  is_always_exact, kind_of, needs_unit, read_margin, split_letters, without_leading_sign,
}
import ./ratio { Ratio }
import ./sheet { Kind }
import ./words { BadWording, is_water }

// The margins of the figures that have none of their own.
pub type Defaults { by_kind: Map<Kind, Ratio> }

pub fn Defaults.new(grid: Grid) -> Defaults {
  lines = grid.margins_lines()
  line = lines.first() else return Defaults { by_kind: Map() }
  at = Point { row: line.span.start.row, column: 0 }
  if lines.get(1) is some(second) {
    message = "there's already a margins line, on line {at.row + 1}"
    fail Problem { at: Point { row: second.span.start.row, column: 0 }, message }
  }

  by_kind = read_parts(line.parts) catch bad {
    fail Problem { at, message: "{bad.message}. Write a line such as \"margins: 0.5 kg, 0.1%\"" }
  }

  Defaults { by_kind }
}

pub fn Defaults.margin_of(self, kind: Kind, value: Ratio) -> Ratio {
  if is_always_exact(kind, value) { Ratio.of(0) } else { @by_kind.get(kind) else Ratio.of(0) }
}

fn read_parts(text: Str) -> Map<Kind, Ratio> {
  var by_kind = Map<Kind, Ratio>(), rest = copy text
  loop {
    margin = read_margin(without_leading_sign(unicode.trim(rest)))
    kind = kind_of(margin.unit else fail needs_unit())
    if by_kind.has(kind) {
      fail BadWording { message: "there are two margins of one kind" }
    }

    by_kind[kind] = margin.value

    var after = unicode.trim(margin.rest)
    (word, more) = split_letters(after)
    if kind == :moisture and is_water(word) { after = unicode.trim(more) }
    if after.is_empty() { return by_kind }

    // Two blanks end a label, so what comes after them may be a measurement beside an arrow.
    between = margin.rest[..margin.rest.size - after.size]
    if not after.starts_with(",")
        and unicode.split_where(between, char => not char.is_space()).any(is_wide) {
      fail BadWording {
        message: "\"{after}\" could be a label. If it is, move it, and if it's a margin, put a comma "
          + "before it",
      }
    }

    rest = copy after.trim_prefix(",")
  }
}

fn is_wide(blanks: Str) -> Bool { unicode.display_width(blanks) > 1 or blanks.has('\t') }
