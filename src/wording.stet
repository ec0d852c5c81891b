// Reads the words beside an arrow, such as "roots 1,000 kg, 65% water". Every number has to be
// understood, since one that was skipped or misread would give a confident wrong answer.
//
// The rules that refuse a label are in misreadings.stet and percentages.stet. This file puts them
// in order, and the first that's broken is the one that's reported.
import ./figures { WrittenFigure, read_figure }
import ./margins { Stripped, strip_margins }
import ./misreadings
import ./percentages
import ./ratio { Ratio }
import ./words {
  BadLine, Line, is_number, is_product_mark, is_unit, is_water, lower_words, mentions_in, words_of,
}

// `text` is the label without its margins.
pub data Wording { text: Text, name: Text, figures: List<WrittenFigure>, is_product: Bool }

// Reads all of an arrow's labels, in reading order. Each is read by itself, and then checked
// against its neighbours, since "35%" means something else with "solids" under it. The rules for
// the whole arrow come last.
pub fn read_lines(written: [Line]) -> List<Wording> {
  var wordings = List<Wording>()
  for at, line in written {
    wordings.push(read_wording(line.text) catch bad {
      fail BadLine { line: at, message: bad.message }
    })
  }

  lines = List.filled_by(written.size, at => Line { ..written[at], text: wordings[at].text })
  for at in 0..lines.size {
    check_in_context(lines, wordings, at) catch bad {
      fail BadLine { line: at, message: bad.message }
    }
  }

  percentages.refuse_named_percentage(lines)
  percentages.refuse_share_on_arrow(lines)
  wordings
}

// Reads one label: first its margins, then the rules for its whole text, and then word by word.
pub fn read_wording(label: Str) -> Wording {
  Stripped { text, margins } = strip_margins(label)
  words = words_of(text)
  check_label(text, has_figure: words.any(word => is_number(word)))

  var name = List<Text>(), figures = List<WrittenFigure>(), is_product = false, at = 0
  while words.get(at) is some(word) {
    unit = (words.get(at + 1) else "").lower_ascii()
    at += 1
    if word == "?" and not is_unit(unit) { continue }

    if is_number(word) {
      if word != "?" {
        (kind, value) = read_figure(word, unit)
        figures.push(WrittenFigure { kind, value, margin: margins.get(figures.size) })
      }

      at += 1
      after = words.get(at) else break
      if unit == "%" { percentages.refuse_word_after_percentage(after) }
      if is_filler(unit, after) { at += 1 }
    } else if is_product_mark(word) {
      is_product = true
    } else {
      misreadings.refuse_lone_unit(word)
      misreadings.refuse_sign(word)
      misreadings.refuse_weight_in_name(word, unit)
      name.push(word)
    }
  }

  // In "water 65%" the word isn't a name, but in "water 100%" it is.
  is_sampled = figures.any(figure => figure.kind == :moisture and figure.value != Ratio.of(100))
  name.retain(word => not (is_sampled and is_water(word)))
  Wording { text, name: name.join(" "), figures, is_product }
}

// Whether the word after a figure's unit adds nothing, as in "250 g of salt" and "65% water".
fn is_filler(unit: Str, after: Str) -> Bool {
  if unit == "%" { is_water(after) } else { after.lower_ascii() is "of" | "at" }
}

fn check_label(text: Str, has_figure: Bool) {
  misreadings.refuse_comment(text)
  misreadings.refuse_dry_figures(text, has_figure)
  if has_figure { misreadings.refuse_qualifiers(text) }
  check_each_figure(text)
  misreadings.refuse_product_in_name(text)
}

// Applies two rules to each figure in turn, so the first figure that breaks either is reported.
fn check_each_figure(text: Str) {
  // A dash between two figures makes a range too.
  words = lower_words(text.replace(" - ", " to ").replace(" – ", " to "))
  for figure in mentions_in(words) {
    misreadings.refuse_range(figure)
    percentages.refuse_share_beside(figure)
  }
}

fn check_in_context(lines: [Line], wordings: [Wording], at: Size) {
  line = lines[at]
  has_figure = wordings.any(wording => not wording.figures.is_empty())
  misreadings.refuse_dry_figures(line.text, has_figure)
  if has_figure {
    misreadings.refuse_qualifiers(lines[..at + 1].map(each => copy each.text).join(" "))
  }

  first = words_of(line.text).first() else return
  percentages.refuse_line_after_percentage(lines[..at], first)

  // Words under a bare percentage can be the stream's name, but only if it has no other.
  names = wordings.count(wording => not wording.name.is_empty() and not is_water(wording.name))
  for upper in line.above.map(above => copy lines[above].text) {
    last = words_of(upper).last() else continue
    if last == "%" and names > 1 { percentages.refuse_word_after_percentage(first) }
    if not is_number(first) { misreadings.refuse_weight_in_name(last, first.lower_ascii()) }
    check_each_figure("{upper} {line.text}")
  }
}
