// Reads the words beside an arrow, such as "roots 1,000 kg, 65% water". Every number has to be
// understood, since one that was skipped or misread would give a confident wrong answer.
import unicode
import ./figures { WrittenFigure, read_figure }
import ./margins { Stripped, strip_margins }
import ./percentages {
  refuse_line_after_percentage, refuse_named_percentage, refuse_share_beside, refuse_share_on_arrow,
  refuse_word_after_percentage,
}
import ./ratio { Ratio }
import ./words {
  BadLine, BadWording, Line, Mention, bare, clauses_of, is_measure, is_name_word, is_number,
  is_numeral, is_product_mark, is_unit, is_water, lower_words, mentions_in, tokens_of, word_at,
  words_of,
}

// `text` is the label without its margins.
pub data Wording { text: Text, name: Text, figures: List<WrittenFigure>, is_product: Bool }

// Reads all of an arrow's labels, in reading order. Each is also checked against the others, since
// "35%" means something else with "solids" under it.
pub fn read_lines(written: [Line]) -> List<Wording> {
  var wordings = List<Wording>()
  for at, line in written {
    wordings.push(read_wording(line.text) catch bad {
      fail BadLine { line: at, message: bad.message }
    })
  }

  lines = List.filled_by(written.size, at => Line { ..written[at], text: wordings[at].text })
  for at in 0..lines.size {
    check_in_context(lines, wordings, at) catch bad {
      fail BadLine { line: at, message: bad.message }
    }
  }

  refuse_named_percentage(lines)
  refuse_share_on_arrow(lines)
  wordings
}

fn check_in_context(lines: [Line], wordings: [Wording], at: Size) {
  line = lines[at]
  has_figure = wordings.any(wording => not wording.figures.is_empty())
  refuse_dry_figures(line.text, has_figure)
  if has_figure {
    refuse_qualifiers(lines[..at + 1].map(each => copy each.text).join(" "))
  }

  first = words_of(line.text).first() else return
  refuse_line_after_percentage(lines[..at], first)

  // Words under a bare percentage can be the stream's name, but only if it has no other.
  names = wordings.count(wording => not wording.name.is_empty() and not is_water(wording.name))
  for upper in line.above.map(above => copy lines[above].text) {
    last = words_of(upper).last() else continue
    if last == "%" and names > 1 { refuse_word_after_percentage(first) }
    if not is_number(first) { refuse_weight_in_name(last, first.lower_ascii()) }
    check_each_figure("{upper} {line.text}")
  }
}

pub fn read_wording(label: Str) -> Wording {
  Stripped { text, margins } = strip_margins(label)

  // A # before a digit is a number sign, as in "lot#2".
  if text.split('#').list()[1..].any(rest => rest.get(0)?.is_digit() != true) {
    fail BadWording { message: "a comment needs a line of its own" }
  }

  words = words_of(text)
  has_figure = words.any(word => is_number(word))
  refuse_dry_figures(text, has_figure)
  if has_figure { refuse_qualifiers(text) }
  check_each_figure(text)
  refuse_product_in_name(text)

  var name = List<Text>(), figures = List<WrittenFigure>(), is_product = false, at = 0
  while words.get(at) is some(word) {
    lower = word.lower_ascii()
    unit = (words.get(at + 1) else "").lower_ascii()
    at += 1
    if word == "?" and not is_unit(unit) { continue }

    if is_number(word) {
      if word != "?" {
        (kind, value) = read_figure(word, unit)
        figures.push(WrittenFigure { kind, value, margin: margins.get(figures.size) })
      }

      at += 1
      after = words.get(at) else break
      if unit == "%" { refuse_word_after_percentage(after) }
      if is_filler(unit, after) { at += 1 }
    } else if is_product_mark(word) {
      is_product = true
    } else if lower is "%" | "kg" | "kgs" | "tonne" | "tonnes" {
      fail BadWording { message: "\"{word}\" has no number" }
    } else if has_sign(word) {
      fail not_one_number(word)
    } else {
      refuse_weight_in_name(word, unit)
      name.push(word)
    }
  }

  // In "water 65%" the word isn't a name, but in "water 100%" it is.
  is_sampled = figures.any(figure => figure.kind == :moisture and figure.value != Ratio.of(100))
  name.retain(word => not (is_sampled and is_water(word)))
  Wording { text, name: name.join(" "), figures, is_product }
}

// A plus may be part of a name, as in "grade A+".
fn has_sign(word: Str) -> Bool {
  word == "+" or word.chars.any(char => char != '+' and unicode.category(char) == :math_symbol)
}

fn not_one_number(word: Str) -> BadWording {
  BadWording { message: "\"{word}\" can't be used: give each figure as one number" }
}

// Refuses the words that make a figure a limit, an estimate or the weight of one among several.
fn refuse_qualifiers(text: Str) {
  tokens = tokens_of(text.lower_ascii()).map(token => copy bare(token))
  for at, word in tokens {
    (before, next) = (word_at(tokens, at - 1), word_at(tokens, at + 1))
    is_qualifier = match word {
      "max" | "maximum" | "min" | "minimum" | "approx" | "approximately" | "roughly" => true
      "each" | "per" | "twice" | "than" => true
      "least" | "most" => before == "at"
      "more" | "less" => before == "or"
      "/" => tokens[..at].any(earlier => is_unit(earlier)) and not is_number(next)
      "to" => before == "up" and is_number(next)
      "over" => before is not ("left" | "carry" | "carried") and is_number(next)
      "under" | "above" | "below" | "about" | "around" | "nearly" | "almost" => is_number(next)
      else => is_multiplier(word) or (is_count(word) and is_number(next))
    }

    if is_qualifier { fail not_one_number(word) }
  }
}

fn is_multiplier(word: Str) -> Bool { word.strip_prefix("x")?.parse_digits(10) is not none }

fn is_count(word: Str) -> Bool {
  word is "two" | "three" | "four" | "five" | "six" | "seven" | "eight" | "nine" | "ten" | "twelve"
    | "dozen" | "twenty"
}

// Only the meaning of the words tells "flour product" from "waste product", so the mark has to be
// set off from the name, by punctuation or a figure.
fn refuse_product_in_name(text: Str) {
  for clause in clauses_of(text) {
    if clause.any(word => is_product_mark(word)) and clause.any(word => is_name_word(word)) {
      fail BadWording {
        message: "to mark the product, put the word by itself, as in \"flour (product)\". If it's "
          + "part of a name, use another word",
      }
    }
  }
}

// A name may have digits, as TME419 does, but not digits with a unit after them. Such a weight is
// refused and not read, since nothing says where the name ends in TME4191000kg.
fn refuse_weight_in_name(word: Str, next: Str) {
  chars = "{word.lower_ascii()} {next}".char_list()
  for at in 0..word.char_count() {
    if is_numeral(chars[at]) and looks_like_weight_unit(letters_after(chars, at)) {
      fail BadWording { message: "\"{word}\" runs into a weight: put a space before the number" }
    }
  }
}

// Returns the next run of letters, or nothing if a digit comes first.
fn letters_after(chars: [Char], at: Size) -> Text {
  var letters = ""
  for char in chars[at + 1..] {
    if unicode.is_letter(char) {
      letters.push_char(char)
    } else if is_numeral(char) or not letters.is_empty() {
      break
    }
  }

  letters
}

fn looks_like_weight_unit(word: Str) -> Bool {
  word is "g" | "t" or ["kg", "kilo", "gram", "ton", "lb"].any(start => word.starts_with(start))
}

// Whether the word after a figure's unit adds nothing, as in "250 g of salt" and "65% water".
fn is_filler(unit: Str, after: Str) -> Bool {
  if unit == "%" { is_water(after) } else { after.lower_ascii() is "of" | "at" }
}

// A figure for dry matter, or on a dry basis, would otherwise be taken for one of the whole stream.
// So beside a figure, "dry" can only be part of a name, as in "dry flour".
fn refuse_dry_figures(text: Str, has_figure: Bool) {
  // This reads "d.m." as "dm", and "dry-weight" as two words.
  parts = text.lower_ascii().replace(".", "").split_in(ascii_set("-/_")).map(part => copy part)
  words = tokens_of(parts.join(" ")).map(token => copy bare(token))
  for at, word in words {
    next = words.get(at + 1) else ","
    is_dry_matter = word is "matter" | "dm" | "db" | "basis"
      or (word.strip_prefix("dry") is some(rest)
        and is_measure(if rest == "" { next } else { rest }))
    is_doubtful = word is "solids" | "dmc" | "dw" | "ds" | "ts"
      or (word is "dry" | "solid" and (not is_name_word(next) or follows_named_figure(words, at)))
    if is_dry_matter or (is_doubtful and has_figure) {
      fail BadWording {
        message: "give the whole weight and its share of water, not a figure for dry matter. If "
          + "\"{word}\" is part of a name, use another word",
      }
    }
  }
}

// In "roots 350 kg dry …" the stream has its name already, so the rest is about the figure.
fn follows_named_figure(words: [Text], at: Size) -> Bool {
  figure = words[..at].find_last_where(word => is_unit(word)) else return false
  words[..figure].any(word => is_name_word(word))
}

// Applies two rules to each figure in turn, so the first figure that breaks either is reported.
fn check_each_figure(text: Str) {
  // A dash between two figures makes a range too.
  words = lower_words(text.replace(" - ", " to ").replace(" – ", " to "))
  for figure in mentions_in(words) {
    refuse_range(figure)
    refuse_share_beside(figure)
  }
}

// Refuses "60% to 65%" and "900 g to 1 kg".
fn refuse_range(figure: Mention) {
  (link, number, unit) = (figure.after(1).text, figure.after(2).text, figure.after(3).text)
  is_same_kind = is_unit(unit) and (unit == "%") == (figure.unit().text == "%")
  if link == "to" and is_number(number) and is_same_kind {
    fail BadWording { message: "a range can't be used: give each figure as one number" }
  }
}
