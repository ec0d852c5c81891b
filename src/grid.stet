// A drawing as rows of cells, one for each column that it takes up on a screen.
import unicode

// Both count from 0. A point may be outside the text, where everything is blank.
pub data Point { row: Int, column: Int }

// Something in the drawing that can't be read.
pub data Problem { at: Point, message: Text }

// `reach` is how many blanks may lie between two things that still count as touching.
pub table Direction | rows: Int | columns: Int | reach: Int {
  right             | 0         | 1            | 2
  down              | 1         | 0            | 0
  left              | 0         | -1           | 2
  up                | -1        | 0            | 0
}

pub fn Direction.turned(self, quarters: Size) -> Direction {
  Direction.all[(Int(self) + quarters) % 4]
}

pub fn Direction.opposite(self) -> Direction { @turned(2) }

pub fn Direction.is_across(self) -> Bool { @rows == 0 }

pub fn Point.moved(self, direction: Direction, cells: Int = 1) -> Point {
  Point { row: @row + direction.rows * cells, column: @column + direction.columns * cells }
}

// Whether the other point is on that side of this one, with at most one cell between them. That's
// how close the words of a label are. `Direction.reach` is looser, and allows two blanks.
pub fn Point.is_within_one_space(self, other: Point, side: Direction) -> Bool {
  next = @moved(side)
  other == next or other == next.moved(side)
}

// Some neighbouring cells of one row.
pub data Span { start: Point, width: Int }

pub fn Span.last(self) -> Point { @start.moved(:right, @width - 1) }

pub fn Span.points(self) -> List<Point> { List.filled_by(@width, at => @start.moved(:right, at)) }

// A character that's two columns wide is followed by an empty cell. A comment or a margins line is
// kept whole, as it's no part of the drawing. `parts` is what follows the latter's colon.
type Row = cells(List<Text>) | comment(Text) | margins(text: Text, parts: Text)

// Everywhere but in `margins_lines`, a margins line behaves as a comment does.
pub type Grid { rows: List<Row> }

pub fn Grid.parse(lines: [Str]) -> Grid {
  var rows = List<Row>()
  for row, line in lines { rows.push(parse_row(line, row)) }
  Grid { rows }
}

fn parse_row(line: Str, row: Int) -> Row {
  if unicode.trim(line).starts_with("#") { return :comment(printable(line)) }
  (heading, parts) = split_margins_line(line) else return :cells(cells_of(line, row))

  // A heading with a form feed or the like in it is printed as something that isn't a margins line.
  if printable(heading) != heading { return :comment(printable(line)) }
  :margins(printable(line), printable(parts))
}

// Splits a margins line at its colon. A row with a step and an arrow in it is part of the drawing,
// even if its feed is called "margins".
fn split_margins_line(line: Str) -> (Str, Str)? {
  (heading, some(rest)) = line.cut(':') else return none
  is_drawn = rest.has('[') and (rest.has('>') or rest.has('<'))
  if unicode.trim(heading).lower_ascii() != "margins" or is_drawn { return none }
  (heading, rest)
}

// `span` is where the line is, without the blanks around it, and `parts` is what follows its colon.
pub data MarginsLine { span: Span, parts: Text }

pub fn Grid.margins_lines(self) -> List<MarginsLine> {
  var found = List<MarginsLine>()
  for row, content in @rows {
    :margins(text, parts) = content else continue
    indent = unicode.split_prefix_where(text, char => char.is_space()).0
    start = Point { row, column: unicode.display_width(indent) }
    span = Span { start, width: unicode.display_width(unicode.trim(text)) }
    found.push(MarginsLine { span, parts })
  }

  found
}

fn printable(line: Str) -> Text {
  var text = ""
  for char in line.chars {
    text.push_char(if char.is_unsafe_to_print() and char != '\t' { '\u{fffd}' } else { char })
  }

  text
}

fn cells_of(line: Str, row: Int) -> List<Text> {
  var cells = List<Text>()
  for character in unicode.graphemes(line.trim_end()) {
    at = Point { row, column: cells.size }
    if character == "\t" {
      fail Problem { at, message: "a tab's width depends on the editor, so draw with spaces" }
    }

    width = unicode.display_width(character)
    if width == 0 or character.chars.any(char => char.is_unsafe_to_print()) {
      fail Problem { at, message: "there's an invisible character here" }
    }

    is_blank = unicode.trim(character).is_empty()
    for column in 0..width {
      cells.push(if is_blank { " " } else if column == 0 { character } else { "" })
    }
  }

  cells
}

// Returns the ASCII character at a point. Any other character reads as an x, and all of a comment's
// row as #.
pub fn Grid.symbol(self, at: Point) -> u8 {
  row = @rows.get(at.row) else return ' '
  :cells(cells) = row else return '#'
  cell = cells.get(at.column) else return ' '
  if cell.size == 1 { cell[0] } else { 'x' }
}

// Returns the character that covers a point, without its accents. A comment reads as blank.
pub fn Grid.char_at(self, at: Point) -> Char {
  some(:cells(cells)) = @rows.get(at.row) else return ' '
  cell = cells.get(at.column) else return ' '
  cell.char_list().first() else @char_at(at.moved(:left))
}

pub fn Grid.is_blank(self, at: Point) -> Bool { @symbol(at) == ' ' }

// Whether this ASCII text is written here.
pub fn Grid.spells(self, start: Point, text: Str) -> Bool {
  for at, byte in text.bytes {
    if @symbol(start.moved(:right, at)) != byte { return false }
  }

  true
}

// Returns the points that aren't blank or in a comment, in reading order.
pub fn Grid.inked(self) -> List<Point> {
  var points = List<Point>()
  for row, content in @rows {
    :cells(cells) = content else continue
    for column, cell in cells {
      if cell != " " { points.push(Point { row, column }) }
    }
  }

  points
}

// Returns the first thing within reach in that direction.
pub fn Grid.touched(self, from: Point, direction: Direction) -> Point? {
  for distance in 1..=direction.reach + 1 {
    at = from.moved(direction, distance)
    if not @is_blank(at) { return at }
  }

  none
}

// Returns the span from an opening bracket to the next `closing` in its row.
pub fn Grid.bracketed(self, start: Point, closing: u8) -> Span {
  :cells(cells) = @rows[start.row] else panic("a bracket isn't in a comment")
  for column in start.column + 1..cells.size {
    symbol = @symbol(Point { ..start, column })
    if symbol == closing { return Span { start, width: column - start.column + 1 } }
    if symbol == @symbol(start) { break }
  }

  fail Problem { at: start, message: "this {cells[start.column]} has no {Char(closing)}" }
}

pub fn Grid.text_at(self, span: Span) -> Text {
  :cells(cells) = @rows[span.start.row] else panic("a span isn't in a comment")
  cells[span.start.column..span.start.column + span.width].join("")
}

// Leaves out blanks at the ends of lines, and blank lines at the end.
pub fn Grid.text(self) -> Text {
  lines = @rows.map(row => match row {
    :cells(cells) => copy cells.join("").trim_end()
    :comment(text) | :margins(text, _) => copy text
  })

  "{lines.join("\n").trim_end()}\n"
}

// Writes ASCII text over whatever is there.
pub fn Grid.write(edit self, start: Point, text: Str) {
  require start.row >= 0 and start.column >= 0 and text.is_ascii()

  @rows.grow_to(start.row + 1, :cells([]))
  if edit @rows[start.row] is :cells(cells) {
    cells.grow_to(start.column + text.size, " ")
    for at, byte in text.bytes { cells[start.column + at] = "{Char(byte)}" }
  } else {
    panic("nothing is written in a comment")
  }
}

pub fn Grid.height(self) -> Size { @rows.size }

// Pushes the rest of the row to the right. A comment is left alone.
pub fn Grid.insert_cells(edit self, at: Point, count: Size, symbol: u8) {
  if edit @rows[at.row] is :cells(cells) and at.column < cells.size {
    for _ in 0..count { cells.insert(at.column, "{Char(symbol)}") }
  }
}

pub fn Grid.insert_blank_row(edit self, row: Size) {
  if row < @rows.size { @rows.insert(row, :cells([])) }
}
