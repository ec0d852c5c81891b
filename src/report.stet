// Writes the results in words and tables.
import unicode
import ./audit { Matter }
import ./balance { Solution }
import ./cone { Figure }
import ./conflicts { Conflict, Suspect }
import ./drawing { route }
import ./plan { Advice, plan_measurements, widest_unweighed }
import ./ratio { Ratio }
import ./sheet { Kind, Reading, Sheet, Stream }
import ./yields { find_yields }

pub type Precision = rounded | exact

fn number(value: Ratio, precision: Precision, rounding: Round = :half_up) -> Text {
  match precision {
    :rounded => value.rounded(rounding)
    :exact => value.exact()
  }
}

// The ends are rounded outward, so that every possible value is still between them.
fn range(low: Ratio, high: Ratio, precision: Precision) -> Text {
  (from, to) = (number(low, precision, :floor), number(high, precision, :ceiling))
  "{from.trim_prefix("~")}..{to.trim_prefix("~")}"
}

// A deduced figure is a range or begins with = or ~, so it can't be mistaken for a measured one.
pub fn deduced(figure: Figure, kind: Kind, precision: Precision) -> Text {
  match figure {
    :known(value) => {
      text = number(value, precision)
      if text.starts_with("~") { "{text}{kind.unit}" } else { "={text}{kind.unit}" }
    }
    :range(low, high) => "{range(low, high, precision)}{kind.unit}"
    :unknown => "?{kind.unit}"
    :undefined => "-"
  }
}

fn as_measured(reading: Reading) -> Text {
  value = reading.value.exact()
  if reading.margin.is_zero() { value } else { "{value} ± {reading.margin.exact()}" }
}

fn listed(items: [Text]) -> Text {
  if items.size <= 1 { return items.join("") }
  "{items[..items.size - 1].join(", ")} and {items[items.size - 1]}"
}

fn names(sheet: Sheet, streams: [Size]) -> Text {
  listed(streams.map(at => copy sheet.streams[at].name))
}

// The legend explains ranges only if one is shown.
type Legend { has_range: Bool = false }

fn Legend.noting(edit self, take figure: Figure) -> Figure {
  if figure is :range(_, _) { @has_range = true }
  figure
}

pub fn solution_report(solution: Solution, precision: Precision) -> Text {
  var legend = Legend {}
  streams = stream_table(solution, precision, edit legend)
  steps = step_table(solution, precision, edit legend)
  yields = yield_lines(solution, precision, edit legend)
  ranges = if legend.has_range { "   a..b range" } else { "" }
  [
    streams,
    steps,
    yields,
    plan_lines(solution),
    "= deduced   ~ deduced and rounded   ? unknown{ranges}\n",
  ].join("\n")
}

fn stream_table(solution: Solution, precision: Precision, edit legend: Legend) -> Text {
  sheet = solution.sheet
  var rows: List<List<Text>> = [["Stream", "Route", "Weight", "Water", "Dry matter"]]
  for at, stream in sheet.streams {
    var row: List<Text> = [stream.name, route(sheet, stream)]
    for kind in Kind.all {
      row.push(match sheet.reading(at, kind) {
        some(reading) => "{as_measured(reading)}{kind.unit}"
        none => deduced(legend.noting(solution.figure(at, kind)), kind, precision)
      })
    }

    row.push(deduced(legend.noting(solution.dry_matter(at)), :weight, precision))
    rows.push(row)
  }

  unicode.format_table(rows, [:left, :left, :right, :right, :right])
}

// What goes in and what comes out are added up separately, for the reader to compare.
fn step_table(solution: Solution, precision: Precision, edit legend: Legend) -> Text {
  var rows: List<List<Text>> = [["Step", "State", "Dry in", "Dry out", "Water in", "Water out"]]
  for step, name in solution.sheet.steps {
    streams = streams_where(solution.sheet, stream => stream.to == step or stream.from == step)
    is_solved = streams.all(at => Kind.all.all(kind => solution.figure(at, kind) != :unknown))

    var row: List<Text> = [name, if is_solved { "solved" } else { "open" }]
    for matter in Matter.all {
      (input, output) = solution.step_totals(step, matter)
      for total in [input, output] { row.push(deduced(legend.noting(total), :weight, precision)) }
    }

    rows.push(row)
  }

  unicode.format_table(rows, [:left, :left, :right, :right, :right, :right])
}

fn streams_where(sheet: Sheet, is_wanted: fn(Stream) -> Bool) -> List<Size> {
  var found = List<Size>()
  for at, stream in sheet.streams {
    if is_wanted(stream) { found.push(at) }
  }

  found
}

fn share(figure: Figure, precision: Precision) -> Text {
  match figure {
    :known(value) => "{number(value, precision)}%"
    :range(low, high) => "{range(low, high, precision)}%"
    :unknown => "unknown"
    :undefined => "undefined"
  }
}

fn yield_lines(solution: Solution, precision: Precision, edit legend: Legend) -> Text {
  sheet = solution.sheet
  yields = find_yields(sheet)
  if yields.is_empty() {
    return "There's no yield, as no product comes from a feed, apart from water.\n"
  }

  var text = ""
  for found in yields {
    by_weight = share(legend.noting(found.by_weight(solution)), precision)
    dry = share(legend.noting(found.of_dry_matter(solution)), precision)
    text.add("Yield of {names(sheet, found.products)} from {names(sheet, found.feeds)}: ")
    text.add("{by_weight} by weight, {dry} by dry matter.\n")
  }

  if yields.size > 1 {
    text.add("For one overall yield, write \"product\" beside its arrow.\n")
  }

  text
}

fn plan_lines(solution: Solution) -> Text {
  plan = plan_measurements(solution)
  if plan.is_empty() {
    widest = widest_unweighed(solution)
      else return "Every stream is settled, so there's nothing more to weigh.\n"
    return "To narrow the ranges, weigh {solution.sheet.streams[widest].name}.\n"
  }

  var text = "Measure next, in this order:\n"
  for at, advice in plan {
    text.add("  {at + 1}. {advice_text(solution.sheet, advice)}")
  }

  text
}

fn advice_text(sheet: Sheet, advice: Advice) -> Text {
  name = sheet.streams[advice.measure.stream].name
  var text = match advice.measure.kind {
    :weight => "Weigh {name}.\n"
    :moisture => "Test the water in {name}.\n"
  }

  if advice.settles_yield { text.add("     That settles the yield by weight.\n") }
  for (kind, phrase) in [(Kind.weight, "the weight of"), (Kind.moisture, "the water in")] {
    streams = advice.settles.filter(settled => settled.kind == kind).map(settled => settled.stream)
    if not streams.is_empty() {
      text.add("     That settles {phrase} {names(sheet, streams)}.\n")
    }
  }

  text
}

table Disagreement | title: Str | verdict: Str {
  conflict         | "Conflict" | "can't all be true"
  gap              | "Gap"      | "agree only within their margins"
}

fn conflict_tables(
  sheet: Sheet,
  conflicts: [Conflict],
  kind: Disagreement,
  precision: Precision,
) -> Text {
  var text = ""
  for at, conflict in conflicts {
    rows = conflict.suspects.map(suspect => suspect_row(sheet, suspect, precision))
    text.add("{kind.title} {at + 1}: these figures {kind.verdict}.\n")
    text.add("{unicode.format_table(rows, [:left, :right])}\n")
  }

  text
}

pub fn gap_report(sheet: Sheet, gaps: [Conflict], precision: Precision) -> Text {
  conflict_tables(sheet, gaps, :gap, precision)
}

pub fn conflict_report(sheet: Sheet, conflicts: [Conflict], precision: Precision) -> Text {
  conflict_tables(sheet, conflicts, :conflict, precision)
    + "Nothing was adjusted or deduced. Check these figures, and look for a loss or a feed that\n"
    + "has no arrow.\n"
}

fn suspect_row(sheet: Sheet, suspect: Suspect, precision: Precision) -> List<Text> {
  reading = suspect.reading
  allowed = match suspect.allowed {
    :exactly(value) => "the others make it {with_difference(suspect, value, precision)}"
    :at_most(limit) if limit == reading.value => "the others need it to be less"
    :at_most(limit) => "the others allow at most {with_difference(suspect, limit, precision)}"
    :at_least(limit) if limit == reading.value => "the others need it to be more"
    :at_least(limit) => "the others need at least {with_difference(suspect, limit, precision)}"
    :empty_stream => "the others leave nothing on this arrow"
  }

  [
    "  {sheet.streams[reading.stream].name}",
    "{as_measured(reading)}{reading.kind.long_unit}",
    allowed,
  ]
}

// The difference is given as well, since rounding could make the two figures look the same.
fn with_difference(suspect: Suspect, value: Ratio, precision: Precision) -> Text {
  reading = suspect.reading
  unit = reading.kind.unit
  difference = number(value.distance(reading.value), precision)
  side = if value.compare(reading.value) < 0 { "less" } else { "more" }
  "{number(value, precision)}{unit} ({difference}{unit} {side})"
}
