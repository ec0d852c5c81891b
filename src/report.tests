// The proofs end at the figures. These tests follow them into the printed words, on random sheets.
import ./balance { solve }
import ./conflicts { find_conflicts, find_gaps }
import ./helpers { solution_of }
import ./model {
  Counted, Doubt, Model, Route, Sampling, model_of, process_of, sheet_of, whole_model_of,
  with_margins,
}

fn named_sheet(routes: [Route], samplings: [Sampling], with_mistakes: Bool) -> Sheet {
  var sheet = process_of(routes).sheet(samplings, with_mistakes)
  for at, edit stream in sheet.streams { stream.name = "s{at}" }
  sheet
}

fn plain_lines(text: Str) -> List<Text> { text.lines().map(line => line.words().list().join(" ")) }

fn cell(figure: Figure, unit: Str) -> Text {
  match figure {
    :known(value) => "={value.exact()}{unit}"
    :range(low, high) => "{low.exact()}..{high.exact()}{unit}"
    :unknown => "?{unit}"
    :undefined => "-"
  }
}

fn stream_row(sheet: Sheet, slow: Model, stream: Size) -> Text {
  cells = [(Kind.weight, " kg"), (Kind.moisture, "%")].map(((kind, unit)) => {
    text = cell(slow.figure(stream, kind), unit)
    first = sheet.readings.first_where(reading => reading.stream == stream and reading.kind == kind)
      else return text
    if first.margin.is_zero() { return copy text.trim_prefix("=") }
    "{first.value.exact()} ± {first.margin.exact()}{unit}"
  })

  dry = cell(slow.kilograms([stream], :dry), " kg")
  "s{stream} {route(sheet, sheet.streams[stream])} {cells.join(" ")} {dry}"
}

fn step_row(sheet: Sheet, slow: Model, step: Size) -> Text {
  all = List.filled_by(sheet.streams.size, at => Size(at))
  inputs = all.filter(at => sheet.streams[at].to == step)
  outputs = all.filter(at => sheet.streams[at].from == step)
  is_open = (inputs + outputs).any(at => {
    slow.kilograms([at], :dry) == :unknown or slow.kilograms([at], :water) == :unknown
  })

  var row = "{sheet.steps[step]} {if is_open { "open" } else { "solved" }}"
  for counted in [Counted.dry, Counted.water] {
    for side in [inputs, outputs] { row.add(" {cell(slow.kilograms(side, counted), " kg")}") }
  }

  row
}

fn yield_cell(figure: Figure) -> Text {
  match figure {
    :known(value) => "{value.exact()}%"
    :range(low, high) => "{low.exact()}..{high.exact()}%"
    :unknown => "unknown"
    :undefined => "undefined"
  }
}

test "the tables and the yields show the model's figures, and mark just the deduced ones" (
  routes: List<Route>,
  samplings: List<Sampling>,
) {
  check_tables(named_sheet(routes, samplings, with_mistakes: false))
}

test "with margins, the tables show the model's ranges, and what was measured isn't narrowed" (
  routes: List<Route>,
  samplings: List<Sampling>,
  doubts: List<Doubt>,
) {
  set_time_limit(120s)
  check_tables(with_margins(named_sheet(routes, samplings, with_mistakes: false), doubts))
}

fn check_tables(sheet: Sheet) {
  slow = whole_model_of(sheet)
  lines = plain_lines(solution_report(solution_of(sheet), :exact))

  expect lines[lines.size - 1].ends_with("a..b range")
    == lines[..lines.size - 1].any(line => line.contains(".."))
  for stream in 0..sheet.streams.size {
    expect lines[stream + 1] == stream_row(sheet, slow, stream)
  }

  for step in 0..sheet.steps.size {
    expect lines[sheet.streams.size + step + 3] == step_row(sheet, slow, step)
  }

  expect lines.filter(line => line.starts_with("Yield")) == find_yields(sheet).map(found => {
    weight = yield_cell(slow.percentage(found.products, found.feeds, :both))
    dry = yield_cell(slow.percentage(found.products, found.feeds, :dry))
    "Yield of {names(sheet, found.products)} from {names(sheet, found.feeds)}: {weight} by weight, "
      + "{dry} by dry matter."
  })
}

test "a range is rounded outward, to the usual digits" {
  expect range(Ratio.of(2000, 3), Ratio.of(2101, 3), :rounded) == "666.6..700.4"
  expect range(Ratio.of(0), Ratio.of(1, 3000), :rounded) == "0..0.000334"
  expect range(Ratio.of(99_999, 1000), Ratio.of(100), :rounded) == "99.9..100"
  expect range(Ratio.of(2000, 3), Ratio.of(5603, 8), :exact) == "2000/3..700.375"
}

test "rounding takes nothing from a range, and adds less than 0.1 at each end" (
  top: u32,
  more: u32,
  bottom: u16,
) {
  (low, high) = (Ratio.of(top, Int(bottom) + 1), Ratio.of(Int(top) + more + 1, Int(bottom) + 1))
  [some(from), some(to)] = range(low, high, :rounded).split_text("..").map(end => Ratio.parse(end))
    else panic("a range is two numbers")
  expect from.compare(low) <= 0 and from.distance(low).compare(Ratio.of(1, 10)) < 0
  expect to.compare(high) >= 0 and to.distance(high).compare(Ratio.of(1, 10)) < 0
}

test "the legend explains ranges if one is shown, even if it's only a yield" {
  (rows, has_range) = each(
    ("a..b - Grate 9±1 -, c Grate - 9±1 -", false),
    ("in - Grate 9±1 -, out Grate - - -", true),
    ("cake - Dry - 45±1, flour Dry - - 12, vapour Dry - - 100", true),
  )
  solution = solution_of(sheet_of(rows.split_text(", ")))
  expect solution_report(solution, :rounded).ends_with("? unknown   a..b range\n") == has_range
}

test "every reading of a conflict is printed as it was written, in its own paragraph" (
  routes: List<Route>,
  samplings: List<Sampling>,
) {
  sheet = named_sheet(routes, samplings, with_mistakes: true)
  conflicts = find_conflicts(sheet)
  paragraphs = conflict_report(sheet, conflicts, :rounded)
    .split_text("\n\n")
    .map(paragraph => plain_lines(paragraph))
  expect paragraphs.size == conflicts.size + 1
  for at, conflict in conflicts {
    expect paragraphs[at].size == conflict.suspects.size + 1
    for row, suspect in conflict.suspects {
      reading = suspect.reading
      unit = if reading.kind == :weight { " kg" } else { "% water" }
      expect paragraphs[at][row + 1].starts_with(
        "s{reading.stream} {reading.value.exact()}{unit} the"
      )
    }
  }
}

fn conflict_rows(rows: [Str]) -> List<Text> {
  sheet = sheet_of(rows)
  plain_lines(conflict_report(sheet, find_conflicts(sheet), :exact))
    .filter(line => line.contains("the others"))
}

test "a limit is worded as a limit, on the right side" {
  expect conflict_rows(["in - Peel 9 -", "out Peel - 10 -", "peels Peel - - -"]) == [
    "in 9 kg the others need at least 10 kg (1 kg more)",
    "out 10 kg the others allow at most 9 kg (1 kg less)",
  ]
  expect conflict_rows(["in - Peel 9 -", "out Peel - 9 -", "peels Peel - - 70"]) == [
    "in 9 kg the others need it to be more",
    "out 9 kg the others need it to be less",
    "peels 70% water the others leave nothing on this arrow",
  ]
}

test "a conflict's rows show their margins, and count from the figure as it's written" {
  expect conflict_rows(["in - Grate 800±5 65±0.5", "out Grate - 780±2 60"]) == [
    "in 800 ± 5 kg the others allow at most 782 kg (18 kg less)",
    "out 780 ± 2 kg the others need at least 795 kg (15 kg more)",
    "in 65 ± 0.5% water the others make it 60% (5% less)",
    "out 60% water the others need at least 64.5% (4.5% more)",
  ]
}

test "the gaps are the conflicts that there would be with no margins, row for row" (
  routes: List<Route>,
  samplings: List<Sampling>,
  doubts: List<Doubt>,
) {
  set_time_limit(120s)
  written = named_sheet(routes, samplings, with_mistakes: true)
  sheet = with_margins(written, doubts)
  gaps = gap_report(sheet, find_gaps(solve(sheet) else return), :rounded)
  expect gaps.is_empty() == (model_of(written, written.readings) is not none)

  conflicts = conflict_report(written, find_conflicts(written), :rounded)
    .replace("Conflict", "Gap")
    .replace("can't all be true", "agree only within their margins")
  expect gaps == conflicts.cut_text("Nothing was adjusted").0
}

test "a loss that the margins cover is still shown" {
  sheet = sheet_of(["in - Grate 800±5 -", "out Grate - 799.999±5 -"])
  gaps = find_gaps(solution_of(sheet))
  expect plain_lines(gap_report(sheet, gaps, :exact)) == [
    "Gap 1: these figures agree only within their margins.",
    "in 800 kg the others make it 799.999 kg (0.001 kg less)",
    "out 799.999 kg the others make it 800 kg (0.001 kg more)",
    "",
  ]
}

fn advice(rows: [Str]) -> Text { plan_lines(solution_of(sheet_of(rows))) }

test "the advice says which weights and which water figures a weighing settles" {
  rows = ["cake - Dry 500 45", "vapour Dry - - 100", "chips Dry Mill - -", "flour Mill - - -"]
  expect plain_lines(advice(rows)) == [
    "Measure next, in this order:",
    "1. Weigh flour.",
    "That settles the yield by weight.",
    "That settles the weight of vapour and chips.",
    "That settles the water in chips and flour.",
  ]
}

test "the yield is promised if the product's weight gives that of the feeds" {
  expect advice([
    "roots - Peel - 60",
    "peels Peel - 20±1 60",
    "white Peel Dry - -",
    "chips Dry - - -",
  ]).contains("1. Weigh chips.\n     That settles the yield by weight.\n")

  // Here it gives only their total.
  expect advice([
    "old - Mix - -", "new - Mix - -", "dust Mix - 5 -", "mix Mix Bag - -", "bags Bag - - -",
  ]).contains("1. Weigh bags.\n     That settles the yield by weight.\n")
}

test "the yield isn't promised while a feed has still to be weighed" {
  expect advice([
    "roots - Peel - 60",
    "peels Peel - - 60",
    "white Peel Dry - 60",
    "chips Dry - - -",
  ]) == """
    Measure next, in this order:
      1. Weigh chips.
         That settles the weight of white.
      2. Weigh roots.
         That settles the weight of peels.

    """
  text = advice([
    "salt - Mix - 0", "meal - Mix 80 10", "dust Mix - - -", "mix Mix Bag - -", "bags Bag - - -",
  ])
  expect text.contains("1. Weigh bags.") and not text.contains("yield")
}

test "once all is settled, the widest range is the one to narrow, and the first on a tie" {
  (peels, widest) = each(("20", "white"), ("20±0.0001", "mash"))
  rows = [
    "roots - Wash 100±1 60",
    "white Wash Peel - -",
    "peels Peel - {peels} 60",
    "mash Peel - - -",
  ]
  expect advice(rows) == "To narrow the ranges, weigh {widest}.\n"
}

test "a stream that's been weighed isn't named, and nor is steam" {
  expect advice(["cake - Dry 500±9 45", "vapour Dry - - 100", "flour Dry - - 12±9"])
    == "To narrow the ranges, weigh flour.\n"
  expect advice(["cake - Dry 500±9 45", "vapour Dry - - 100", "flour Dry - 300±1 -"])
    == "Every stream is settled, so there's nothing more to weigh.\n"
}

test "no upper limit counts as widest, even for wash water" {
  rows = [
    "sacks - Tip 900±800 10",
    "chips Tip Soak - -",
    "rinse - Soak - 100",
    "mash Soak - - 99±1",
  ]
  expect advice(rows) == "To narrow the ranges, weigh rinse.\n"
}

test "a water test that would settle something comes before any narrowing" {
  expect advice(["in - Grate 9±1 -", "out Grate - - -"]).contains("1. Test the water in in.")
}
