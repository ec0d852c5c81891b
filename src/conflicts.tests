import ./balance { solve }
import ./model { Doubt, Route, Sampling, model_of, process_of, sheet_of, with_margins }

fn described(rows: [Str]) -> List<Text> {
  sheet = sheet_of(rows)
  find_conflicts(sheet).map(
    conflict => conflict.suspects
      .map(suspect => {
        allowed = match suspect.allowed {
          :exactly(value) => "= {value.exact()}"
          :at_most(value) => "<= {value.exact()}"
          :at_least(value) => ">= {value.exact()}"
          :empty_stream => "empty"
        }

        "{sheet.streams[suspect.reading.stream].name} {suspect.reading.kind.name} {allowed}"
      })
      .join(", ")
  )
}

test "a loss names the weights on both sides, and no moisture" {
  expect described(["in - Peel 1000 65", "out Peel - 750 -", "peels Peel - 200 70"])
    == ["in weight = 950, out weight = 800, peels weight = 250"]
}

test "two losses that share a weight are both reported" {
  expect described(["a - Grate 100 -", "b Grate Sift 90 -", "c Sift - 80 -"])
    == ["a weight = 90, b weight = 100", "b weight = 80, c weight = 90"]
}

test "losses that are each spread over two steps are all reported, in their order" {
  rows = ["a - A 100 -", "b A B - -", "c B C 99 -", "d C D - -", "e D E 90 -", "f E F - -"]
  expect described(rows + ["g F - 89.5 -"]) == [
    "a weight = 99, c weight = 100",
    "c weight = 90, e weight = 99",
    "e weight = 89.5, g weight = 90",
  ]
}

test "a loss over two steps isn't a conflict if the margins can close it" {
  expect described(["a - A 100±1 -", "b A B 90±1 -", "c B C - -", "d C - 88±1 -"])
    == ["a weight <= 91, b weight >= 99"]
}

test "a small loss in a group doesn't hide a conflict of its water figures" {
  found = described(["a - A 100 60", "b A B - -", "c B - 80 20", "d B - 19 -"])
  expect found.size == 2 and found[0] == "a weight = 99, c weight = 81, d weight = 20"
  expect found[1].contains("c moisture >= 50")
}

test "an arrow's second weight doesn't hide a loss in a group" {
  var sheet = sheet_of(["a - A 100 -", "b A B - -", "c B - 90 -"])
  sheet.readings.insert(1, Reading { stream: 0, kind: :weight, value: Ratio.of(99) })
  expect find_conflicts(sheet).map(found => found.suspects.map(each => each.reading.value.exact()))
    == [["100", "99"], ["100", "90"]]
}

test "a conflict can reach across steps and round a loop" {
  expect described(["a - Mill 90 -", "b Mill Sift - 9", "c Sift Mill 5 -", "d Sift - 80 -"])
    == ["a weight = 80, d weight = 90"]
}

test "with an unweighed side stream, a conflict gives limits and not values" {
  expect described(["in - Peel 9 -", "out Peel - 10 -", "peels Peel - - -"])
    == ["in weight >= 10, out weight <= 9"]
  expect described(["cake - Dry - 40", "flour Dry - - 45", "vapour Dry - - 100"])
    == ["cake moisture >= 45, flour moisture <= 40, vapour moisture <= 40"]
}

test "a sample can't have come from an empty stream" {
  expect described(["in - Peel 9 -", "out Peel - 9 -", "peels Peel - - 70"])
    == ["in weight >= 9, out weight <= 9, peels moisture empty"]
}

test "a water figure doesn't conflict with a weight of 0 kg, even if that's the second weight" {
  var sheet = sheet_of(["in - Peel - 70", "out Peel - - -"])
  weights = [5, 0].map(value => Reading { stream: 0, kind: :weight, value: Ratio.of(value) })
  sheet.readings.extend(weights)
  expect find_conflicts(sheet).map(found => found.suspects.map(suspect => suspect.reading))
    == [weights]
}

test "what a conflict's other readings allow takes in their margins" {
  expect described(["in - Grate 800±5 -", "out Grate - 780±2 -"])
    == ["in weight <= 782, out weight >= 795"]
  expect described(["in - Grate 800±5 -", "out Grate - 780 -"])
    == ["in weight = 780, out weight >= 795"]
}

test "by the model, each conflict has no reading to spare, and the rest agree" (
  routes: List<Route>,
  samplings: List<Sampling>,
) {
  check_conflicts(process_of(routes).sheet(samplings, with_mistakes: true))
}

test "by the model, conflicts with margins have no reading to spare, and the rest agree" (
  routes: List<Route>,
  samplings: List<Sampling>,
  doubts: List<Doubt>,
) {
  set_time_limit(120s)
  check_conflicts(with_margins(process_of(routes).sheet(samplings, with_mistakes: true), doubts))
}

fn check_conflicts(sheet: Sheet) {
  var rest = copy sheet.readings
  for conflict in find_conflicts(sheet) {
    clash = conflict.suspects.map(suspect => suspect.reading)
    expect model_of(sheet, clash) is none
    rest.retain(reading => not clash.has(reading))

    for suspect in conflict.suspects {
      reading = suspect.reading
      others = model_of(sheet, clash.filter(other => other != reading)) else panic("one is spare")
      figure = others.figure(reading.stream, reading.kind)
      extremes = others.extremes(reading.stream, reading.kind)
      match suspect.allowed {
        :exactly(value) => expect figure == :known(value) and value != reading.value
        :empty_stream => expect figure == :undefined
        :at_most(limit) => {
          expect extremes.has(limit) and reading.value.compare(limit) >= 0
          expect extremes.all(extreme => extreme is some(value) and value.compare(limit) <= 0)
        }
        :at_least(limit) => {
          expect extremes.has(limit) and reading.value.compare(limit) <= 0
          expect extremes.filter_map(value => value).all(value => value.compare(limit) >= 0)
        }
      }
    }
  }

  expect model_of(sheet, rest) is not none
}

type Place = Int where 0 <= it <= 6
type Kilograms = Int where 1 <= it <= 9

// An arrow between two of six steps. Place 6 is outside the process.
data Link { from: Place, to: Place, kilograms: Kilograms? }

// Returns a line of six steps that's weighed at both ends, and some more arrows.
fn links_of(ends: [Kilograms; 2], between: [Kilograms?; 5], extra: [Link]) -> List<Link> {
  var links: List<Link> = [Link { from: 6, to: 0, kilograms: ends[0] }]
  for at, kilograms in between { links.push(Link { from: at, to: at + 1, kilograms }) }
  links.push(Link { from: 5, to: 6, kilograms: ends[1] })
  links + extra.first_items(3).filter(link => link.from != 6 or link.to != 6)
}

fn sheet_with(links: [Link], margin: Int) -> Sheet {
  sheet_of(
    links
      .map(link => {
        [from, to] = [link.from, link.to].map(place => if place == 6 { "-" } else { "S{place}" })
          else panic("there are two ends")
        "s {from} {to} {link.kilograms.map(weight => "{weight}±{margin}") else "-"} -"
      })
      .map(row => row[..])
  )
}

// A set of steps has a bit for each. Returns 1 for an arrow into it, and -1 for one out of it.
fn Link.crossing(self, steps: Int) -> Int { ((steps >> @to) & 1) - ((steps >> @from) & 1) }

// Tries every set of steps. The groups are the smallest sets with a weight on all that crosses
// them.
fn check_every_loss_is_listed(links: [Link], margin: Int, listed: [Conflict]) {
  weighed = List.filled_by(63, at => at + 1).filter(steps => {
    links.all(link => link.crossing(steps) == 0 or link.kilograms is not none)
  })

  for steps in weighed {
    if weighed.any(part => part != steps and part & steps == part) { continue }
    loss = links.sum(link => link.crossing(steps) * (link.kilograms else 0))
    if loss.abs() <= margin * links.count(link => link.crossing(steps) != 0) { continue }
    expect listed.any(conflict => {
      conflict.suspects.all(suspect => links[suspect.reading.stream].crossing(steps) != 0)
    })
  }

  for conflict in listed { expect listed.count(other => other == conflict) == 1 }
}

test "every step or group whose weights don't add up has a gap or a conflict, listed once" (
  ends: [Kilograms; 2],
  between: [Kilograms?; 5],
  extra: List<Link>,
) {
  set_time_limit(120s)
  links = links_of(ends, between, extra)
  for margin in [0, 1, 9] {
    sheet = sheet_with(links, margin)
    match solve(sheet) {
      some(solution) => check_every_loss_is_listed(links, margin: 0, find_gaps(solution))
      none => check_every_loss_is_listed(links, margin, find_conflicts(sheet))
    }
  }
}
