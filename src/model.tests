// Sheets for the tests, and a slow model of what they determine. The model shares no method with
// the solver: it lists the extreme flows, of which every possible flow is a mix.
import random
import ./cone { Figure }
import ./ratio { Ratio }
import ./sheet { Kind, Reading, Sheet, Stream }

// Builds a sheet from rows of name, from, to, kilograms and percent, where - is none. A figure may
// have a margin, as in 800±5.
pub fn sheet_of(rows: [Str]) -> Sheet {
  var sheet = Sheet { steps: [], streams: [], readings: [] }
  for stream, row in rows {
    [name, from, to, kilograms, percent] = row.words().list() else panic("a row has five words")
    for step in [from, to] {
      if step != "-" { sheet.steps.push_unique(step) }
    }

    source = sheet.steps.find_where(step => step == from)
    sheet.streams.push(Stream {
      name,
      from: source,
      to: sheet.steps.find_where(step => step == to),
    })

    for (kind, text) in [(Kind.weight, kilograms), (Kind.moisture, percent)] {
      (figure, after) = text.cut_text("±")
      value = Ratio.parse(figure) else continue
      margin = Ratio.parse(after else "0") else panic("a margin is a number")
      sheet.readings.push(Reading { stream, kind, value, margin })
    }
  }

  sheet
}

pub type Small = Int where 0 <= it <= 3

// Some material that enters, goes through up to three steps, and leaves by one of two outlets.
pub data Route { first: Small, then: [Small?; 2], by_side: Bool, dry: Small, water: Small }

// A process that really balances, with the true dry matter and water of each stream.
pub data Process { streams: List<Stream>, amounts: List<(Int, Int)> }

pub fn process_of(routes: [Route]) -> Process {
  var totals = Map<(Size?, Size?, Bool), (Int, Int)>()
  for route in routes.first_items(4) {
    var from: Size? = none
    var stops: List<Size?> = [route.first]
    for step in route.then.filter_map(step => step) { stops.push(step) }
    stops.push(none)
    for to in stops {
      edit total = totals.get_or_insert((from, to, route.by_side and to is none), (0, 0))
      total = (total.0 + route.dry, total.1 + route.water)
      from = to
    }
  }

  streams = totals.keys().map(((from, to, _)) => Stream { name: "", from, to })
  Process { streams, amounts: totals.values() }
}

pub fn Process.measure(self, stream: Size, kind: Kind) -> Reading? {
  (dry, water) = @amounts[stream]
  if kind == :weight {
    return Reading { stream, kind, value: Ratio.of(dry + water) }
  }

  if dry + water == 0 { return none }
  Reading { stream, kind, value: Ratio.of(100 * water, dry + water) }
}

// A measurement to take, and what's written down for it if that's a mistake.
pub data Sampling { stream: u8, kind: Kind, mistake: Small? }

pub fn Process.sheet(self, samplings: [Sampling], with_mistakes: Bool) -> Sheet {
  var sheet = Sheet { steps: ["A", "B", "C", "D"], streams: @streams, readings: [] }
  if @streams.is_empty() { return sheet }
  for sampling in samplings.first_items(12) {
    var reading = @measure(sampling.stream % @streams.size, sampling.kind) else continue
    if with_mistakes and sampling.mistake is some(wrong) {
      reading.value = if reading.kind == :weight {
        Ratio.of(wrong)
      } else {
        Ratio.of(100 * wrong, 3)
      }
    }

    sheet.readings.push(reading)
  }

  sheet
}

// The reading to give a margin, and how large that is.
pub data Doubt { reading: u8, size: Small }

// The model's flows double with each margin, so it's given only a few.
pub fn with_margins(take sheet: Sheet, doubts: [Doubt]) -> Sheet {
  count = sheet.readings.size
  if count == 0 { return sheet }
  for doubt in doubts.first_items(4) {
    edit reading = sheet.readings[doubt.reading % count]
    (always_exact, margin) = match reading.kind {
      :weight => (0, Ratio.of(doubt.size + 1, 2))
      :moisture => (100, Ratio.of(25 * (doubt.size + 1), 3))
    }

    if reading.value != Ratio.of(always_exact) { reading.margin = margin }
  }

  sheet
}

// Marks up to two outlets as the product. A mark is a position among the outlets.
pub fn with_products(take sheet: Sheet, marks: [u8]) -> Sheet {
  outlets =
    List.filled_by(sheet.streams.size, at => Size(at)).filter(at => sheet.streams[at].to is none)
  if outlets.is_empty() { return sheet }
  for mark in marks.first_items(2) {
    sheet.streams[outlets[mark % outlets.size]].is_product = true
  }

  sheet
}

// Some material that goes through four of twelve steps.
pub data LongRoute { stops: [u8; 4], dry: u16, water: u16 }

// Returns a process that's too large for the model, and a sheet with some of its true figures.
pub fn large_process(
  routes: [LongRoute; 6],
  samples: [(u8, Kind); 40],
  count: u8,
) -> (Process, Sheet) {
  var totals = Map<(Size?, Size?), (Int, Int)>()
  for route in routes {
    var from: Size? = none
    for at in 0..=4 {
      to: Size? = route.stops.get(at).map(stop => Size((stop + 3 * at) % 12))
      edit total = totals.get_or_insert((from, to), (0, 0))
      total = (total.0 + route.dry, total.1 + route.water)
      from = to
    }
  }

  streams = totals.keys().map(((from, to)) => Stream { name: "", from, to })
  process = Process { streams, amounts: totals.values() }
  var readings = List<Reading>()
  for at, (offset, kind) in samples.first_items(count % 41) {
    if process.measure((at + offset) % streams.size, kind) is some(reading) {
      readings.push(reading)
    }
  }

  (process, Sheet { steps: List.filled_by(12, step => "S{step}"), streams, readings })
}

// Each flow has every stream's dry matter and water, then how far each reading that has a margin is
// from its two ends, and last the size of a kilogram.
//
// `truth` is a random mix of the flows, and `rivals` span the mixes that no measurement tells from
// it. Both are kept modulo a prime, so that they stay small.
pub data Model { flows: List<List<Int>>, truth: List<Int> = [], rivals: List<List<Int>> = [] }

const prime = 2_147_483_647

fn cross(a: (Int, Int), b: (Int, Int)) -> Int {
  (a.0 % prime * (b.1 % prime) - a.1 % prime * (b.0 % prime)).floor_mod(prime)
}

fn Model.draw_truth(edit self, size: Size, loose: [Reading]) {
  var rng = random.new(7)
  @rivals = @flows.map(flow => flow.map(value => value % prime))
  @truth = List.filled(size, 0)
  for flow in @rivals {
    share = rng.below(prime)
    for at, value in flow { @truth[at] = (@truth[at] + share * value) % prime }
  }

  for reading in loose { @learn(reading.stream, reading.kind) }
}

// Keeps the rivals that have this figure's true value.
pub fn Model.learn(edit self, stream: Size, kind: Kind) {
  actual = part_and_whole(@truth, stream, kind)
  errors = @rivals.map(flow => cross(part_and_whole(flow, stream, kind), actual))
  pivot = errors.find_where(error => error != 0) else return
  @rivals = List.filled_by(errors.size, row => List.filled_by(@truth.size, at => {
    cross((@rivals[row][at], errors[row]), (@rivals[pivot][at], errors[pivot]))
  }))
}

fn Model.is_settled_by(self, part_and_whole_in: fn([Int]) -> (Int, Int)) -> Bool {
  actual = part_and_whole_in(@truth)
  @rivals.all(flow => cross(part_and_whole_in(flow), actual) == 0)
}

pub fn Model.is_settled(self, stream: Size, kind: Kind) -> Bool {
  @is_settled_by(flow => part_and_whole(flow, stream, kind))
}

fn part_and_whole(flow: [Int], stream: Size, kind: Kind) -> (Int, Int) {
  weight = flow[2 * stream] + flow[2 * stream + 1]
  if kind == :weight { (weight, flow[flow.size - 1]) } else { (100 * flow[2 * stream + 1], weight) }
}

fn uses_only(flow: [Int], other: [Int]) -> Bool {
  for at, value in flow {
    if value > 0 and other[at] == 0 { return false }
  }

  true
}

// Keeps the flows with no error, and mixes each pair whose errors can cancel.
fn Model.require_zero(edit self, error: fn([Int]) -> Int) {
  errors = @flows.map(flow => error(flow))
  var mixes = @flows.filter(flow => error(flow) == 0)
  for i, over in @flows {
    for j, under in @flows {
      if errors[i] <= 0 or errors[j] >= 0 { continue }
      mix = List.filled_by(over.size, at => under[at] * errors[i] - over[at] * errors[j])
      var common = 0
      for value in mix { common = common.gcd(value) }
      mixes.push(mix.map(value => value / common))
    }
  }

  @flows.clear()
  for mix in mixes.sorted_by(flow => flow.count(value => value > 0)) {
    if not @flows.any(flow => uses_only(flow, mix)) { @flows.push(mix) }
  }
}

fn fraction(number: Ratio) -> (Int, Int) {
  top = number.numerator.to_int() else panic("it's small")
  (top, number.denominator.to_int() else panic("it's small"))
}

// Returns none if these readings can't all be true.
pub fn model_of(sheet: Sheet, readings: [Reading]) -> Model? {
  (exact, loose) = (
    readings.filter(reading => reading.margin.is_zero()),
    readings.filter(reading => not reading.margin.is_zero()),
  )

  size = 2 * sheet.streams.size + 2 * loose.size + 1
  var model = Model {
    flows: List.filled_by(size, one => List.filled_by(size, at => if at == one { 1 } else { 0 })),
  }

  for step in 0..sheet.steps.size {
    for matter in 0..2 {
      model.require_zero(flow => {
        var gain = 0
        for at, stream in sheet.streams {
          if stream.to == step { gain += flow[2 * at + matter] }
          if stream.from == step { gain -= flow[2 * at + matter] }
        }

        gain
      })
    }
  }

  for reading in exact {
    (top, bottom) = fraction(reading.value)
    model.require_zero(flow => {
      (part, whole) = part_and_whole(flow, reading.stream, reading.kind)
      part * bottom - whole * top
    })
  }

  for at, reading in loose {
    ((value, per), (margin, margin_per)) = (fraction(reading.value), fraction(reading.margin))
    for end, side in [-1, 1] {
      (top, bottom) = fraction(Ratio.of(value * margin_per + side * margin * per, per * margin_per))
      model.require_zero(flow => {
        (part, whole) = part_and_whole(flow, reading.stream, reading.kind)
        part * bottom - whole * top + side * flow[2 * (sheet.streams.size + at) + end]
      })
    }
  }

  model.draw_truth(size, loose)
  for reading in readings {
    is_exempt = reading.kind == :moisture
      and (reading.value == Ratio.of(100) or sheet.readings.has(Reading {
        stream: reading.stream,
        kind: :weight,
        value: Ratio.of(0),
      }))

    if not is_exempt and model.figure(reading.stream, reading.kind) == :undefined { return none }
  }

  model
}

// Returns the model of a sheet whose readings are known to agree.
pub fn whole_model_of(sheet: Sheet) -> Model {
  model_of(sheet, sheet.readings) else panic("the readings agree")
}

// Returns a part over its whole in each extreme flow. None stands for a value with no limit.
fn Model.ratios(self, part_and_whole_in: fn([Int]) -> (Int, Int)) -> List<Ratio?> {
  @flows
    .map(flow => part_and_whole_in(flow))
    .filter(pair => pair != (0, 0))
    .map(((part, whole)) => if whole == 0 { none } else { some(Ratio.of(part, whole)) })
}

fn Model.figure_of(self, part_and_whole_in: fn([Int]) -> (Int, Int)) -> Figure {
  values = @ratios(part_and_whole_in)
  var finite = values.filter_map(value => value)
  finite.sort_with((a, b) => a.compare(b) < 0)
  (some(low), some(high)) = (finite.first(), finite.last()) else return :undefined
  if finite.size < values.size { return :unknown }
  if low == high { return :known(low) }
  if @is_settled_by(part_and_whole_in) { :range(low, high) } else { :unknown }
}

pub fn Model.extremes(self, stream: Size, kind: Kind) -> List<Ratio?> {
  @ratios(flow => part_and_whole(flow, stream, kind))
}

pub fn Model.figure(self, stream: Size, kind: Kind) -> Figure {
  @figure_of(flow => part_and_whole(flow, stream, kind))
}

// `offsets` are the places that count within a stream's part of a flow.
pub table Counted | offsets: List<Int> {
  dry             | [0]
  water           | [1]
  both            | [0, 1]
}

fn total(flow: [Int], streams: [Size], counted: Counted) -> Int {
  streams.sum(stream => counted.offsets.sum(offset => flow[2 * stream + offset]))
}

pub fn Model.kilograms(self, streams: [Size], counted: Counted) -> Figure {
  @figure_of(flow => (total(flow, streams, counted), flow[flow.size - 1]))
}

pub fn Model.percentage(self, part: [Size], whole: [Size], counted: Counted) -> Figure {
  @figure_of(flow => (100 * total(flow, part, counted), total(flow, whole, counted)))
}

pub fn Model.has_settled_percentage(self, part: [Size], whole: [Size]) -> Bool {
  @is_settled_by(flow => (total(flow, part, :both), total(flow, whole, :both)))
}
