// Reads the words beside an arrow, such as "roots 1,000 kg, 65% water". Every number has to be
// understood, since one that was skipped or misread would give a confident wrong answer.
import unicode
import ./figures { WrittenFigure, read_figure }
import ./margins { Stripped, strip_margins }
import ./ratio { Ratio }
import ./words {
  BadLine, BadWording, Line, bare, clauses_of, is_measure, is_name_word, is_number, is_numeral,
  is_product_mark, is_unit, is_water, tokens_of, word_at, words_of,
}

// `text` is the label without its margins.
pub data Wording { text: Text, name: Text, figures: List<WrittenFigure>, is_product: Bool }

// Reads all of an arrow's labels, in reading order. Each is also checked against the others, since
// "35%" means something else with "solids" under it.
pub fn read_lines(written: [Line]) -> List<Wording> {
  var wordings = List<Wording>()
  for at, line in written {
    wordings.push(read_wording(line.text) catch bad {
      fail BadLine { line: at, message: bad.message }
    })
  }

  lines = List.filled_by(written.size, at => Line { ..written[at], text: wordings[at].text })
  for at in 0..lines.size {
    check_in_context(lines, wordings, at) catch bad {
      fail BadLine { line: at, message: bad.message }
    }
  }

  if clauses_of(joined(lines, ", ")).count(clause => clause.any(word => is_name_word(word))) > 1 {
    for at in 0..lines.size {
      refuse_named_percentage(joined(lines[..at + 1], ", ")) catch bad {
        fail BadLine { line: at, message: bad.message }
      }
    }
  }

  refuse_percentage_of_share(lines)
  wordings
}

fn check_in_context(lines: [Line], wordings: [Wording], at: Size) {
  line = lines[at]
  has_figure = wordings.any(wording => not wording.figures.is_empty())
  refuse_dry_figures(line.text, has_figure)
  if has_figure { refuse_qualifiers(joined(lines[..at + 1], " ")) }

  first = words_of(line.text).first() else return
  is_after_percentage = lines[..at].any(earlier => earlier.text.has('%'))
  if is_after_percentage and first.lower_ascii() is "of" | "by" | "per" { fail not_of_water(first) }

  // Words under a bare percentage can be the stream's name, but only if it has no other.
  names = wordings.count(wording => not wording.name.is_empty() and not is_water(wording.name))
  for upper in line.above.map(above => copy lines[above].text) {
    last = words_of(upper).last() else continue
    if last == "%" and names > 1 and not can_follow_percentage(first) { fail not_of_water(first) }
    if not is_number(first) { refuse_weight_in_name(last, first.lower_ascii()) }
    refuse_shares_and_ranges("{upper} {line.text}")
  }
}

fn joined(lines: [Line], separator: Str) -> Text {
  lines.map(line => copy line.text).join(separator)
}

// In "starch 25%" the starch is the stream, but where the stream has other words too, as in "roots,
// starch 25%", it may be what the percentage is of.
fn refuse_named_percentage(text: Str) {
  words = words_of(text.lower_ascii()).filter(word => word is not ("at" | "content"))
  for at, word in words {
    (before, number, after) =
      (word_at(words, at - 2), word_at(words, at - 1), word_at(words, at + 1))
    is_bare = word == "%" and number is not ("?" | "100") and not is_water(after)
    if is_bare and is_name_word(before) and before is not ("" | "mc") {
      fail BadWording {
        message: "this could be the share of \"{before}\". {ask_for_water(number)}",
      }
    }
  }
}

fn ask_for_water(number: Str) -> Text { "If it's the share of water, write \"{number}% water\"" }

// If a yield or a loss is named anywhere on an arrow, any of its percentages could be that one.
fn refuse_percentage_of_share(lines: [Line]) {
  text = joined(lines, " ").lower_ascii()
  shares = unicode.split_where(text, char => not unicode.is_letter(char)).filter(is_share)
  share = shares.first() else return
  for words in stacked_words(lines) {
    for at in 1..words.size {
      number = words[at - 1].text
      if words[at].text != "%" or number == "?" or says_water(words, at) { continue }
      if Ratio.parse(number) == Ratio.of(100) and shares.all(is_loss) { continue }
      message = "\"{share}\" makes it unclear what {number}% is of. {ask_for_water(number)}"
      fail BadLine { line: words[at].line, message }
    }
  }
}

// A word is set off if it begins its line, or comes after punctuation.
data Word { text: Text, line: Size, is_set_off: Bool }

// Returns the words of each stack of lines. It leaves out those that only link a word to its
// figure, as in "moisture content of 12%".
fn stacked_words(lines: [Line]) -> List<List<Word>> {
  var stacks = List<List<Word>>(), stack_of = List<Size>()
  for line, written in lines {
    stack_of.push(written.above.first().map(upper => stack_of[upper]) else stacks.size)
    if written.above.is_empty() { stacks.push([]) }
    tokens = tokens_of(written.text.lower_ascii())
    for at, text in tokens {
      if text is "," | "content" | "of" | "at" | "is" { continue }
      is_set_off = word_at(tokens, at - 1) is "" | ","
      stacks[stack_of[line]].push(Word { text, line, is_set_off })
    }
  }

  stacks
}

// Whether the % at this position has a word for water of its own, before or after it.
fn says_water(words: [Word], at: Size) -> Bool {
  [at - 2, at + 1].any(near => {
    words.get(near) is some(word) and is_water(bare(word.text)) and percent_of(words, near) == at
  })
}

// Returns where the % is that a word goes with. That's the first in "12% water, 40%", and the
// second in "40%, water 12%".
fn percent_of(words: [Word], at: Int) -> Int {
  (before, after) = (words.get(at - 1)?.text == "%", words.get(at + 2)?.text == "%")
  if before and not (after and words[at].is_set_off) { at - 1 } else { at + 2 }
}

pub fn read_wording(label: Str) -> Wording {
  Stripped { text, margins } = strip_margins(label)

  // A # before a digit is a number sign, as in "lot#2".
  if text.split('#').list()[1..].any(rest => rest.get(0)?.is_digit() != true) {
    fail BadWording { message: "a comment needs a line of its own" }
  }

  words = words_of(text)
  has_figure = words.any(word => is_number(word))
  refuse_dry_figures(text, has_figure)
  if has_figure { refuse_qualifiers(text) }
  refuse_shares_and_ranges(text)
  refuse_product_in_name(text)

  var name = List<Text>(), figures = List<WrittenFigure>(), is_product = false, at = 0
  while words.get(at) is some(word) {
    lower = word.lower_ascii()
    unit = (words.get(at + 1) else "").lower_ascii()
    at += 1
    if word == "?" and not is_unit(unit) { continue }

    if is_number(word) {
      if word != "?" {
        (kind, value) = read_figure(word, unit)
        figures.push(WrittenFigure { kind, value, margin: margins.get(figures.size) })
      }

      at += 1
      if words.get(at) is some(after) and is_filler(unit, after) { at += 1 }
    } else if is_product_mark(word) {
      is_product = true
    } else if lower is "%" | "kg" | "kgs" | "tonne" | "tonnes" {
      fail BadWording { message: "\"{word}\" has no number" }
    } else if has_sign(word) {
      fail not_one_number(word)
    } else {
      refuse_weight_in_name(word, unit)
      name.push(word)
    }
  }

  // In "water 65%" the word isn't a name, but in "water 100%" it is.
  is_sampled = figures.any(figure => figure.kind == :moisture and figure.value != Ratio.of(100))
  name.retain(word => not (is_sampled and is_water(word)))
  Wording { text, name: name.join(" "), figures, is_product }
}

// A plus may be part of a name, as in "grade A+".
fn has_sign(word: Str) -> Bool {
  word == "+" or word.chars.any(char => char != '+' and unicode.category(char) == :math_symbol)
}

fn not_one_number(word: Str) -> BadWording {
  BadWording { message: "\"{word}\" can't be used: give each figure as one number" }
}

// Refuses the words that make a figure a limit, an estimate or the weight of one among several.
fn refuse_qualifiers(text: Str) {
  tokens = tokens_of(text.lower_ascii()).map(token => copy bare(token))
  for at, word in tokens {
    (before, next) = (word_at(tokens, at - 1), word_at(tokens, at + 1))
    is_qualifier = match word {
      "max" | "maximum" | "min" | "minimum" | "approx" | "approximately" | "roughly" => true
      "each" | "per" | "twice" | "than" => true
      "least" | "most" => before == "at"
      "more" | "less" => before == "or"
      "/" => tokens[..at].any(earlier => is_unit(earlier)) and not is_number(next)
      "to" => before == "up" and is_number(next)
      "over" => before is not ("left" | "carry" | "carried") and is_number(next)
      "under" | "above" | "below" | "about" | "around" | "nearly" | "almost" => is_number(next)
      else => is_multiplier(word) or (is_count(word) and is_number(next))
    }

    if is_qualifier { fail not_one_number(word) }
  }
}

fn is_multiplier(word: Str) -> Bool { word.strip_prefix("x")?.parse_digits(10) is not none }

fn is_count(word: Str) -> Bool {
  word is "two" | "three" | "four" | "five" | "six" | "seven" | "eight" | "nine" | "ten" | "twelve"
    | "dozen" | "twenty"
}

// Only the meaning of the words tells "flour product" from "waste product", so the mark has to be
// set off from the name, by punctuation or a figure.
fn refuse_product_in_name(text: Str) {
  for clause in clauses_of(text) {
    if clause.any(word => is_product_mark(word)) and clause.any(word => is_name_word(word)) {
      fail BadWording {
        message: "to mark the product, put the word by itself, as in \"flour (product)\". If it's "
          + "part of a name, use another word",
      }
    }
  }
}

// A name may have digits, as TME419 does, but not digits with a unit after them. Such a weight is
// refused and not read, since nothing says where the name ends in TME4191000kg.
fn refuse_weight_in_name(word: Str, next: Str) {
  chars = "{word.lower_ascii()} {next}".char_list()
  for at in 0..word.char_count() {
    if is_numeral(chars[at]) and looks_like_weight_unit(letters_after(chars, at)) {
      fail BadWording { message: "\"{word}\" runs into a weight: put a space before the number" }
    }
  }
}

// Returns the next run of letters, or nothing if a digit comes first.
fn letters_after(chars: [Char], at: Size) -> Text {
  var letters = ""
  for char in chars[at + 1..] {
    if unicode.is_letter(char) {
      letters.push_char(char)
    } else if is_numeral(char) or not letters.is_empty() {
      break
    }
  }

  letters
}

fn looks_like_weight_unit(word: Str) -> Bool {
  word is "g" | "t" or ["kg", "kilo", "gram", "ton", "lb"].any(start => word.starts_with(start))
}

// Whether the word after a figure adds nothing. After a percentage, any other word might say that
// it's a share of something else.
fn is_filler(unit: Str, after: Str) -> Bool {
  lower = after.lower_ascii()
  if unit != "%" { return lower is "of" | "at" }
  if not can_follow_percentage(after) { fail not_of_water(after) }
  is_water(after)
}

fn can_follow_percentage(word: Str) -> Bool {
  is_water(word) or is_number(word) or is_product_mark(word)
}

fn not_of_water(after: Str) -> BadWording {
  BadWording {
    message: "a percentage has to be of water, so write \"% water\" and not \"% {after}\"",
  }
}

// A figure for dry matter, or on a dry basis, would otherwise be taken for one of the whole stream.
// So beside a figure, "dry" can only be part of a name, as in "dry flour".
fn refuse_dry_figures(text: Str, has_figure: Bool) {
  // This reads "d.m." as "dm", and "dry-weight" as two words.
  parts = text.lower_ascii().replace(".", "").split_in(ascii_set("-/_")).map(part => copy part)
  words = tokens_of(parts.join(" ")).map(token => copy bare(token))
  for at, word in words {
    next = words.get(at + 1) else ","
    is_dry_matter = word is "matter" | "dm" | "db" | "basis"
      or (word.strip_prefix("dry") is some(rest)
        and is_measure(if rest == "" { next } else { rest }))
    is_doubtful = word is "solids" | "dmc" | "dw" | "ds" | "ts"
      or (word is "dry" | "solid" and (not is_name_word(next) or follows_named_figure(words, at)))
    if is_dry_matter or (is_doubtful and has_figure) {
      fail BadWording {
        message: "give the whole weight and its share of water, not a figure for dry matter. If "
          + "\"{word}\" is part of a name, use another word",
      }
    }
  }
}

// In "roots 350 kg dry …" the stream has its name already, so the rest is about the figure.
fn follows_named_figure(words: [Text], at: Size) -> Bool {
  figure = words[..at].find_last_where(word => is_unit(word)) else return false
  words[..figure].any(word => is_name_word(word))
}

fn is_share(word: Str) -> Bool { word is "yield" | "recovery" | "share" or is_loss(word) }

fn is_loss(word: Str) -> Bool { word is "loss" | "losses" | "lost" | "removed" }

// Refuses "loss 5%", "20% water removed", "20% water of roots" and "60% to 65%". A stream
// that's called "loss" may still be marked 100%.
fn refuse_shares_and_ranges(text: Str) {
  words = words_of(text.lower_ascii().replace(" - ", " to ").replace(" – ", " to "))
  for at, word in words {
    if not is_unit(word) { continue }
    (before, next, later) = (word_at(words, at - 2), word_at(words, at + 1), word_at(words, at + 2))
    other_unit = word_at(words, at + 3)
    if next == "to"
        and is_number(later)
        and is_unit(other_unit)
        and (other_unit == "%") == (word == "%") {
      fail BadWording { message: "a range can't be used: give each figure as one number" }
    }

    is_other_share = if is_water(next) {
      is_share(later) or later == "of"
    } else {
      is_share(before) or (before == "content" and not is_water(word_at(words, at - 3)))
    }

    is_lost_water =
      word_at(words, at - 1) == "100" and before is not ("yield" | "recovery" | "share")
    if word == "%" and is_other_share and not is_lost_water {
      fail BadWording { message: "a percentage has to be the share of water in its own stream" }
    }
  }
}
