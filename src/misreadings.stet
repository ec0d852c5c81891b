// Refuses wording that would be misread, such as a limit that would pass for a measurement. The
// rules for what a percentage is of are in percentages.stet.
import unicode
import ./words {
  BadWording, Mention, bare, clauses_of, is_measure, is_name_word, is_number, is_numeral,
  is_product_mark, is_unit, tokens_of, word_at,
}

// A # before a digit is a number sign, as in "lot#2".
pub fn refuse_comment(text: Str) {
  if text.split('#').list()[1..].any(rest => rest.get(0)?.is_digit() != true) {
    fail BadWording { message: "a comment needs a line of its own" }
  }
}

// A figure for dry matter, or on a dry basis, would otherwise be taken for one of the whole stream.
// So beside a figure, "dry" can only be part of a name, as in "dry flour".
pub fn refuse_dry_figures(text: Str, has_figure: Bool) {
  // This reads "d.m." as "dm", and "dry-weight" as two words.
  parts = text.lower_ascii().replace(".", "").split_in(ascii_set("-/_")).map(part => copy part)
  words = tokens_of(parts.join(" ")).map(token => copy bare(token))
  for at, word in words {
    next = words.get(at + 1) else ","
    is_dry_matter = word is "matter" | "dm" | "db" | "basis"
      or (word.strip_prefix("dry") is some(rest)
        and is_measure(if rest == "" { next } else { rest }))
    is_doubtful = word is "solids" | "dmc" | "dw" | "ds" | "ts"
      or (word is "dry" | "solid" and (not is_name_word(next) or follows_named_figure(words, at)))
    if is_dry_matter or (is_doubtful and has_figure) {
      fail BadWording {
        message: "give the whole weight and its share of water, not a figure for dry matter. If "
          + "\"{word}\" is part of a name, use another word",
      }
    }
  }
}

// In "roots 350 kg dry …" the stream has its name already, so the rest is about the figure.
fn follows_named_figure(words: [Text], at: Size) -> Bool {
  figure = words[..at].find_last_where(word => is_unit(word)) else return false
  words[..figure].any(word => is_name_word(word))
}

// Refuses the words that make a figure a limit, an estimate or the weight of one among several.
pub fn refuse_qualifiers(text: Str) {
  tokens = tokens_of(text.lower_ascii()).map(token => copy bare(token))
  for at, word in tokens {
    (before, next) = (word_at(tokens, at - 1), word_at(tokens, at + 1))
    is_qualifier = match word {
      "max" | "maximum" | "min" | "minimum" | "approx" | "approximately" | "roughly" => true
      "each" | "per" | "twice" | "than" => true
      "least" | "most" => before == "at"
      "more" | "less" => before == "or"
      "/" => tokens[..at].any(earlier => is_unit(earlier)) and not is_number(next)
      "to" => before == "up" and is_number(next)
      "over" => before is not ("left" | "carry" | "carried") and is_number(next)
      "under" | "above" | "below" | "about" | "around" | "nearly" | "almost" => is_number(next)
      else => is_multiplier(word) or (is_count(word) and is_number(next))
    }

    if is_qualifier { fail not_one_number(word) }
  }
}

fn is_multiplier(word: Str) -> Bool { word.strip_prefix("x")?.parse_digits(10) is not none }

fn is_count(word: Str) -> Bool {
  word is "two" | "three" | "four" | "five" | "six" | "seven" | "eight" | "nine" | "ten" | "twelve"
    | "dozen" | "twenty"
}

// Refuses "60% to 65%" and "900 g to 1 kg".
pub fn refuse_range(figure: Mention) {
  (link, number, unit) = (figure.after(1).text, figure.after(2).text, figure.after(3).text)
  is_same_kind = is_unit(unit) and (unit == "%") == (figure.unit().text == "%")
  if link == "to" and is_number(number) and is_same_kind {
    fail BadWording { message: "a range can't be used: give each figure as one number" }
  }
}

// Only the meaning of the words tells "flour product" from "waste product", so the mark has to be
// set off from the name, by punctuation or a figure.
pub fn refuse_product_in_name(text: Str) {
  for clause in clauses_of(text) {
    if clause.any(word => is_product_mark(word)) and clause.any(word => is_name_word(word)) {
      fail BadWording {
        message: "to mark the product, put the word by itself, as in \"flour (product)\". If it's "
          + "part of a name, use another word",
      }
    }
  }
}

// A unit's number may have been written in words, as in "half a tonne".
pub fn refuse_lone_unit(word: Str) {
  if word.lower_ascii() is "%" | "kg" | "kgs" | "tonne" | "tonnes" {
    fail BadWording { message: "\"{word}\" has no number" }
  }
}

// Refuses the sign in "≤ 12%" or "5 kg + 6 kg". A plus may be part of a name, as in "grade A+".
pub fn refuse_sign(word: Str) {
  has_sign = word.chars.any(char => char != '+' and unicode.category(char) == :math_symbol)
  if has_sign or word == "+" { fail not_one_number(word) }
}

// A name may have digits, as TME419 does, but not digits with a unit after them. Such a weight is
// refused and not read, since nothing says where the name ends in TME4191000kg.
pub fn refuse_weight_in_name(word: Str, next: Str) {
  chars = "{word.lower_ascii()} {next}".char_list()
  for at in 0..word.char_count() {
    if is_numeral(chars[at]) and looks_like_weight_unit(letters_after(chars, at)) {
      fail BadWording { message: "\"{word}\" runs into a weight: put a space before the number" }
    }
  }
}

// Returns the next run of letters, or nothing if a digit comes first.
fn letters_after(chars: [Char], at: Size) -> Text {
  var letters = ""
  for char in chars[at + 1..] {
    if unicode.is_letter(char) {
      letters.push_char(char)
    } else if is_numeral(char) or not letters.is_empty() {
      break
    }
  }

  letters
}

fn looks_like_weight_unit(word: Str) -> Bool {
  word is "g" | "t" or ["kg", "kilo", "gram", "ton", "lb"].any(start => word.starts_with(start))
}

fn not_one_number(word: Str) -> BadWording {
  BadWording { message: "\"{word}\" can't be used: give each figure as one number" }
}
