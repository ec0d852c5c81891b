// Tells a line that's drawn from a step with the wrong characters from the punctuation in a label
// or a title. Such a line mustn't pass for text, or its stream would be left out of the balance.
import unicode
import ./diagram { Diagram }
import ./grid { Direction, Point, Span }
import ./labels { phrases }
import ./line_signs { where_refused }

// From the most like a line to the least. A pointer is an arrow sign or a slash.
type Mark = pointer | dash | upright | other

// A run of marks, which counts as the one that's most like a line.
data Stroke { span: Span, text: Text, mark: Mark }

// Whether there's punctuation here that's no part of any words, and leads away from a step.
pub fn is_stroke_from_step(diagram: Diagram, at: Point) -> Bool {
  mark = mark_at(diagram, at) else return false
  Direction.all.any(away => {
    // A line that goes up or down may start at a step's corner.
    is_steep = not away.is_across() and mark is :pointer | :upright
    starts: List<Point> = if is_steep { [at.moved(:left), at, at.moved(:right)] } else { [at] }
    if starts.all(start => diagram.step_beyond(start, away.opposite()) is none) { return false }

    stroke = stroke_at(diagram, at)
    if away.is_across() {
      leads_sideways(diagram, stroke, away)
    } else {
      leads_up_or_down(diagram, stroke, away)
    }
  })
}

fn mark_at(diagram: Diagram, at: Point) -> Mark? {
  if not diagram.is_text(at) or diagram.margin_signs.has(at) { return none }

  char = diagram.grid.char_at(at)
  if char is '\\' | '/' or where_refused(char) == :leading_from_step { return :pointer }
  if char is '−' | '⎯' | '…' or unicode.category(char) == :dash_punctuation { return :dash }
  if char is ':' | '!' | '¦' | '‖' | '⋮' | '∣' | '｜' { return :upright }

  // A bracket, or a figure's sign, is part of the words unless it's repeated.
  is_repeated = [at.moved(:left), at.moved(:right)].any(near => diagram.grid.char_at(near) == char)
  if char is '(' | ')' | '%' | '?' | '±' and not is_repeated { return none }

  // Pictures, such as ✓ and ☀, aren't punctuation.
  is_picture = unicode.category(char) == :other_symbol
  if unicode.is_punctuation_or_symbol(char) and not is_picture { :other } else { none }
}

// Returns the first cell in that direction that isn't a mark.
fn past_marks(diagram: Diagram, from: Point, direction: Direction) -> Point {
  var at = from
  while mark_at(diagram, at) is not none { at = at.moved(direction) }
  at
}

fn stroke_at(diagram: Diagram, at: Point) -> Stroke {
  start = past_marks(diagram, at, :left).moved(:right)
  span = Span { start, width: past_marks(diagram, at, :right).column - start.column }
  marks = span.points().filter_map(point => mark_at(diagram, point))
  mark = marks.min_by(each => Int(each)) else panic("there's a mark here")
  Stroke { span, text: diagram.grid.text_at(span), mark }
}

fn Stroke.is_long(self) -> Bool { unicode.grapheme_count(@text) > 1 }

fn end_of(span: Span, side: Direction) -> Point {
  if side == :left { span.start } else { span.last() }
}

fn Stroke.is_spaced(self, diagram: Diagram, side: Direction) -> Bool {
  diagram.grid.is_blank(end_of(@span, side).moved(side))
}

// Whether there's more than another stroke within reach on that side.
fn Stroke.has_neighbour(self, diagram: Diagram, side: Direction) -> Bool {
  near = diagram.grid.touched(end_of(@span, side), side) else return false
  not diagram.grid.is_blank(past_marks(diagram, near, side))
}

fn Stroke.has_text(self, diagram: Diagram, side: Direction) -> Bool {
  @has_neighbour(diagram, side) and diagram.is_text(diagram.beyond(end_of(@span, side), side))
}

const sides: List<Direction> = [:left, :right]

// A single mark is left alone if it's written on to a word or the step, as in "etc." or "[Peel]*".
fn leads_sideways(diagram: Diagram, stroke: Stroke, away: Direction) -> Bool {
  if stroke.mark is :pointer | :dash or stroke.is_long() { return true }
  if stroke.text is "=" | "~" | "_" | "." {
    return not diagram.grid.symbol(stroke.span.start.moved(away)).is_letter()
  }

  sides.all(side => stroke.is_spaced(diagram, side)) and stroke.has_text(diagram, away)
}

// Labels and titles often pass right above or below a step, so less is refused there.
fn leads_up_or_down(diagram: Diagram, stroke: Stroke, away: Direction) -> Bool {
  if is_between_words(diagram, stroke) { return false }

  is_spaced = sides.all(side => stroke.is_spaced(diagram, side))
  match stroke.mark {
    :pointer => true
    :upright => is_spaced and not sides.all(side => stroke.has_neighbour(diagram, side))
    :dash => stroke.is_spaced(diagram, :left) and not is_in_label(diagram, stroke)
    :other =>
      is_spaced and not is_in_label(diagram, stroke) and not is_ornament(diagram, stroke, away)
  }
}

// Two blanks end a label, and words are never joined by a stroke such as \__.
fn is_between_words(diagram: Diagram, stroke: Stroke) -> Bool {
  if stroke.mark == :pointer and (stroke.text.has('\\') or stroke.text.has('_')) { return false }

  sides.all(side => {
    end = end_of(stroke.span, side)
    stroke.has_text(diagram, side) and end.is_within_one_space(diagram.beyond(end, side), side)
  })
}

fn phrase_of(diagram: Diagram, stroke: Stroke) -> Span {
  phrases(diagram).first_where(phrase => phrase.points().has(stroke.span.start))
    else panic("all text is in a phrase")
}

// Whether the stroke is in text that's at the side of an arrow, as in "| - 200 kg".
fn is_in_label(diagram: Diagram, stroke: Stroke) -> Bool {
  phrase = phrase_of(diagram, stroke)
  sides.any(
    side => diagram.owners.get(diagram.beyond(end_of(phrase, side), side)) is some(:arrow(_))
  )
}

// Whether it's a bullet, a frame as in "== Flour ==", or a rule under a title.
fn is_ornament(diagram: Diagram, stroke: Stroke, away: Direction) -> Bool {
  if sides.any(side => stroke.has_text(diagram, side)) {
    text = diagram.grid.text_at(phrase_of(diagram, stroke))
    is_frame = text != stroke.text and text.starts_with(stroke.text) and text.ends_with(stroke.text)
    return is_frame or not stroke.is_long()
  }

  stroke.span.width > 3 or not stroke.span.points().any(at => diagram.is_text(at.moved(away)))
}
