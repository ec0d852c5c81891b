import ./grid { Direction }
import ./helpers { grid_of, refusal, sheet_in }
import ./model { sheet_of }

test "a drawing becomes steps, streams and readings" {
  drawing = [
    "1 t",
    "65%               meal",
    "roots --> [Mill] -----> [Sift] --> flour 12%",
    "            ^             |",
    "            +-------------+",
    "              back 20 kg",
  ]
  expected = sheet_of([
    "roots - Mill 1000 65",
    "meal Mill Sift - -",
    "flour Sift - - 12",
    "back Sift Mill 20 -",
  ])
  expect sheet_in(drawing) == expected
}

test "an arrow can be weighed twice, and both figures are kept" {
  sheet = sheet_in(["5 kg --> [A] --> 4 kg", "", "  9 kg  8 kg", "a -----------> [B] --> b"])
  expect sheet.readings.map(reading => "{reading.stream}={reading.value.exact()}")
    == ["0=5", "1=4", "2=9", "2=8"]
}

test "an arrow may point at the blank between two words" {
  sheet = sheet_in(["raw roots", "   v", "[Go on]", "   v", "wet mash"])
  expect sheet.streams == [
    Stream { name: "raw roots", from: none, to: 0 },
    Stream { name: "wet mash", from: 0, to: none },
  ]
}

test "every stream gets a name that no other has" {
  drawing = [
    "5 kg --> [Peel] --> [Sift and sort] --> product",
    "           v          v         v",
    "         waste      waste     waste",
  ]
  sheet = sheet_in(drawing)
  expect sheet.streams.map(stream => copy stream.name) == [
    "into Peel",
    "Peel to Sift and sort",
    "out of Sift and sort",
    "waste (out of Peel)",
    "waste (out of Sift and sort) (1)",
    "waste (out of Sift and sort) (2)",
  ]
  expect sheet.streams.map(stream => stream.is_product) == [false, false, true, false, false, false]
}

test "an arrow that misses its step isn't taken for a feed or an outlet" {
  expect refusal(["a --> [A] -->   [B] --> b"]).starts_with("0,12: this end of an arrow has to")
  expect refusal(["a --> [A] --> b", "", "       |", "       v", "       c"])
    .starts_with("2,7: this end")
  expect refusal(["a --> [A] 5 kg --> [B] --> b"]).starts_with("0,10: this label is between")
  expect refusal(["a ----> [A] --> b", "   ^", "   |", "   c"]).starts_with("1,3: this end")
}

test "a drawing that isn't a process is refused" {
  expect refusal<Str>([]).starts_with("0,0: there are no steps")
  expect refusal(["a --> [A]"]) == "0,6: no arrow leaves [A]"
  expect refusal(["[A] --> a"]) == "0,0: no arrow enters [A]"
  expect refusal(["a --> b", "", "[A]"]) == "0,2: this arrow doesn't touch a step"
  expect refusal(["product --> [A] --> b"]).starts_with("0,0: only an arrow that leaves")
  expect refusal(["a --> [A] --> 5 lb"]) == "0,14: 5 needs a unit: kg, g, t or %"
}

test "a weight under an outlet's name isn't given to the loop that runs below it" {
  drawing = [
    "a --> [Mill] --> [Dry] --> [Sift] --> flour",
    "        ^          v         |",
    "        |         dust       |",
    "        |         5 kg       |",
    "        +--------------------+",
  ]
  expect refusal(drawing).starts_with("3,18: \"5 kg\" is as close to one arrow as to another")
}

test "two lines of a label aren't shared between the arrows above and below them" {
  drawing = [
    "100 kg --> [Peel]",
    "             v",
    "           mash",
    "           80 kg",
    "             v",
    "           [Dry] --> flour",
  ]
  expect refusal(drawing).contains("is as close to one arrow as to another")
}

test "a stream that's drawn through its label isn't cut into an outlet and a feed" {
  expect refusal(["1000 kg --> [Peel] --> mash  800 kg --> [Dry] --> flour"])
    .starts_with("0,23: this label is between")

  drawing = [
    "100 kg --> [Peel]",
    "             v",
    "           mash",
    "           80 kg",
    "water ---> [Soak] --> pulp",
  ]
  expect refusal(drawing).starts_with("2,11: this label is between")
}

type WordCount = Int where 1 <= it <= 3
type Halves = before | after | both

// Draws a row or a column from [A] to [B], with words in the way of the arrow between them. Each
// step has a side arrow too, so that neither would miss that stream.
fn interrupted(direction: Direction, words: WordCount, halves: Halves) -> Grid {
  head = ["->", "v", "<-", "^"][Int(direction)]
  var stream = List.filled(words, "mash")
  if halves != :after { stream.insert(0, head) }
  if halves != :before { stream.push(head) }

  (a, b) = if direction.is_across() { ("[A]", "[B]") } else { ("[A] > c", "[B] < d") }
  var parts = ["a", head, a] + stream + [b, head, "b"]
  if direction is :left | :up { parts.reverse() }
  if not direction.is_across() { return grid_of(parts) }

  row = parts.join("  ")
  var grid = Grid.parse(["", "", row])
  for (step, side_arrow) in [(a, "^"), (b, "v")] {
    column = row.find_bytes(step) else panic("it's drawn")
    grid.write(Point { row: 0, column }, "c")
    grid.write(Point { row: 1, column }, side_arrow)
  }

  grid
}

test "whichever way it runs, a stream isn't lost in words that lie in its way" {
  grid = interrupted(each(Direction.all), each(1..4), each(Halves.all))
  message = {
    _ = Drawing(grid)
    "accepted"
  } catch problem {
    copy problem.message
  }

  expect message.contains("this label is between") or message.contains("is as close to one arrow")
}

test "two outlets or two feeds may be back to back" {
  expect refusal(["a --> [A] --> peels  juice <-- [B] <-- b"]) == "accepted"
  expect refusal(["a <-- [A] <-- roots  water --> [B] --> b"]) == "accepted"
}
