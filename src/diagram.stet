// Finds the steps and traces the arrows in a grid. Whatever is left over is text.
import unicode
import ./grid { Direction, Grid, Point, Problem, Span }
import ./line_signs { where_refused }
import ./margins { MarginSign }
import ./strokes { is_stroke_from_step }

pub data Step { name: Text, span: Span }

// One end of an arrow, facing away from it. An end with no step is loose.
pub data End { at: Point, facing: Direction, step: Size? }

// The points run from the tail to the head, and leave out where another line crosses over.
pub data Arrow { points: List<Point>, tail: End, head: End }

pub type Owner = step(Size) | arrow(Size)

// The arrows are in the reading order of their tails. `margin_signs` has the cells of each +/- or
// -/+, which look like lines and corners but are text.
pub data Diagram {
  grid: Grid,
  steps: List<Step>,
  arrows: List<Arrow>,
  owners: Map<Point, Owner>,
  margin_signs: Set<Point>,
}

pub fn Diagram.new(take grid: Grid) -> Diagram {
  inked = grid.inked()
  margin_signs = margin_signs_among(grid, inked)
  var diagram = Diagram { grid, steps: [], arrows: [], owners: Map(), margin_signs }
  for at in inked {
    if diagram.symbol(at) == '[' { diagram.add_step(at) }
  }

  diagram.arrows = inked.filter_map(at => diagram.arrow_ending_at(at))
  diagram.arrows.sort_by(arrow => (arrow.tail.at.row, arrow.tail.at.column))
  for index, arrow in diagram.arrows {
    for at in arrow.points { diagram.owners[at] = :arrow(index) }
  }

  if inked.first_where(at => not diagram.owners.has(at) and diagram.is_line(at)) is some(at) {
    message = "this line isn't part of an arrow. Draw an arrow unbroken, with - | + and "
      + "one of > < ^ v, and a step as [Peel]"
    fail Problem { at, message }
  }

  diagram
}

fn margin_signs_among(grid: Grid, points: [Point]) -> Set<Point> {
  var cells = Set<Point>()
  for sign in [MarginSign.typed, MarginSign.backward] {
    for start in points {
      if grid.spells(start, sign.text) {
        cells.extend(Span { start, width: sign.text.size }.points())
      }
    }
  }

  cells
}

fn Diagram.add_step(edit self, start: Point) {
  span = @grid.bracketed(start, ']')
  text = @grid.text_at(span)
  name = copy text[1..text.size - 1].trim()
  if name.is_empty() { fail Problem { at: start, message: "this step has no name" } }
  if @steps.any(step => unicode.equals_no_case(step.name, name)) {
    fail Problem { at: start, message: "there's already a step called [{name}]" }
  }

  for at in span.points() { @owners[at] = :step(@steps.size) }
  @steps.push(Step { name, span })
}

// A step's name reads as plain letters, so that the - in [Sun-dry] isn't a line. So does a
// margin's sign.
fn Diagram.symbol(self, at: Point) -> u8 {
  symbol = @grid.symbol(at)
  is_in_sign = symbol is '+' | '-' and @margin_signs.has(at)
  if is_in_sign or @owners.get(at) is some(:step(_)) { 'x' } else { symbol }
}

// Returns what's within reach in that direction, or else the next cell, which may be a blank
// between two words.
pub fn Diagram.beyond(self, from: Point, direction: Direction) -> Point {
  @grid.touched(from, direction) else from.moved(direction)
}

pub fn Diagram.step_beyond(self, from: Point, direction: Direction) -> Size? {
  :step(step) = try @owners.get(@beyond(from, direction)) else return none
  step
}

// Whether there's writing here that isn't a step, an arrow or a comment.
pub fn Diagram.is_text(self, at: Point) -> Bool { @is_text_in(@grid, at) }

// The same, in a copy of the diagram's grid that may have had notes written in.
pub fn Diagram.is_text_in(self, grid: Grid, at: Point) -> Bool {
  grid.symbol(at) is not (' ' | '#') and not @owners.has(at)
}

fn Diagram.head_direction(self, at: Point) -> Direction? {
  match @symbol(at) {
    '>' => :right
    '<' => :left
    '^' => :up
    'v' | 'V' => {
      beside = [@symbol(at.moved(:left)), @symbol(at.moved(:right))]
      if beside.any(symbol => symbol.is_letter() or symbol.is_digit()) { none } else { :down }
    }
    else => none
  }
}

pub fn shaft(direction: Direction) -> u8 {
  if direction.is_across() { '-' } else { '|' }
}

// Whether there's a shaft, a head or a corner here that can run in this direction or its opposite.
pub fn Diagram.runs(self, at: Point, direction: Direction) -> Bool {
  @symbol(at) == shaft(direction)
    or @symbol(at) == '+'
    or @head_direction(at)?.is_across() == direction.is_across()
}

// Returns where a line goes on in that direction, passing under any lines that cross it.
fn Diagram.next(self, from: Point, direction: Direction) -> Point? {
  var at = from.moved(direction)
  if @runs(at, direction) { return at }

  while @symbol(at) == shaft(direction.turned(1)) { at = at.moved(direction) }
  is_beside_corner = @symbol(from) == '+' or @symbol(at) == '+'
  if @runs(at, direction) and not is_beside_corner { at } else { none }
}

// A - or a + that joins nothing is punctuation, as in "sun-dried". An arrow that's drawn some other
// way mustn't pass for text, or its stream would be left out of the balance.
fn Diagram.is_line(self, at: Point) -> Bool {
  cell = @grid.text_at(Span { start: at, width: 1 })
  @symbol(at) == '|'
    or @head_direction(at) is not none
    or cell.chars.any(char => where_refused(char) == :anywhere)
    or Direction.all.any(direction => @runs(at, direction) and @next(at, direction) is not none)
    or is_stroke_from_step(self, at)
}

// Traces an arrow back from its last head. It may have more heads on the way, to guide the eye.
fn Diagram.arrow_ending_at(self, head: Point) -> Arrow? {
  facing = try @head_direction(head)
  var back = facing.opposite()
  if @next(head, facing) is not none { return none }

  // A head alone is an arrow only if it touches a step, and couldn't be the sign in "< 12%".
  is_sign = facing.is_across() and @symbol(@beyond(head, :right)).is_digit()
  is_stub = not is_sign and [back, facing].any(way => @step_beyond(head, way) is not none)
  if @next(head, back) is none and not is_stub { return none }

  var points: List<Point> = [head], at = head
  while @next(at, back) is some(previous) {
    at = previous
    points.push(at)
    if @head_direction(at) == back {
      fail Problem { at, message: "this line has heads that point both ways, or it forks" }
    }

    if @symbol(at) == '+' { back = @turn_at(at, back) }
  }

  points.reverse()
  Arrow {
    points,
    tail: End { at, facing: back, step: @step_beyond(at, back) },
    head: End { at: head, facing, step: @step_beyond(head, facing) },
  }
}

// Returns the one way on from a corner, along a line or else to a step.
fn Diagram.turn_at(self, corner: Point, arriving: Direction) -> Direction {
  ways = [arriving, arriving.turned(1), arriving.turned(3)]
  lines = ways.filter(way => @next(corner, way) is not none)
  if lines.size > 1 {
    message = "lines join or fork here. Put a step such as [Mix] there, or draw a crossing as --|--"
    fail Problem { at: corner, message }
  }

  if lines is [way] { return way }

  [way] = ways.filter(way => @step_beyond(corner, way) is not none)
    else fail Problem { at: corner, message: "it isn't clear where this corner leads" }
  way
}
