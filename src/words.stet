// Splits a label into words, and says what kind of word each one is.
import unicode
import ./ratio { Ratio }

// One of an arrow's labels. `above` has the positions of those that are right above it.
pub data Line { text: Text, above: List<Size> }

// Why some words are refused.
pub data BadWording { message: Text }

// The same, with the position of the line that's at fault.
pub data BadLine { line: Size, message: Text }

// Splits at punctuation, which is kept as a comma, and between a number and its unit.
pub fn tokens_of(text: Str) -> List<Text> {
  var spaced = "", previous = ' '
  chars = text.char_list()
  for at, char in chars {
    is_in_number = previous.is_digit() and chars.get(at + 1)?.is_digit() == true
    if char is '(' | ')' | ';' | ':' | '@' | '=' or (char == ',' and not is_in_number) {
      spaced.add(" , ")
    } else if char is '%' | '?' {
      spaced.add(" {char} ")
    } else {
      spaced.push_char(char)
    }

    previous = char
  }

  var words = List<Text>()
  for word in spaced.words() {
    if is_number(word) and word.bytes.find_where(byte => byte.is_letter()) is some(unit) {
      words.extend([word[..unit], word[unit..]])
    } else {
      words.push(if word is "-" | "–" | "—" { "," } else { word })
    }
  }

  words
}

pub fn words_of(text: Str) -> List<Text> { tokens_of(text).filter(token => token != ",") }

// Returns the runs of words between punctuation and numbers, in lower case.
pub fn clauses_of(text: Str) -> List<List<Text>> {
  tokens = tokens_of(text.lower_ascii())
  tokens.split_where(token => token == "," or is_number(token)).map(clause => copy clause)
}

pub fn word_at(words: [Text], at: Int) -> Str { words.get(at) else "" }

// Returns a word without the quotes or stops around it. Punctuation by itself is left as it is.
pub fn bare(word: Str) -> Str {
  inner = unicode.trim_where(word, unicode.is_punctuation_or_symbol)
  if inner.is_empty() { word } else { inner }
}

// Only 0 to 9 can be read, but ½ or another script's digit mustn't pass for a letter.
pub fn is_numeral(char: Char) -> Bool { unicode.category(char) is :decimal_number | :other_number }

// Takes in signs and the like too, so that -5 and <5 are refused, and not read as names.
pub fn is_number(word: Str) -> Bool {
  word == "?" or (word.chars.any(is_numeral) and not word[0].is_letter())
}

pub fn mentions_figure(text: Str) -> Bool {
  words_of(text).any(word => is_number(word) and word != "?")
}

pub table kilograms_in(unit: Str) -> Ratio? {
  "g"                        => Ratio.of(1, 1000)
  "kg" or "kgs"              => Ratio.of(1)
  "t" or "tonne" or "tonnes" => Ratio.of(1000)
  else                       => none
}

pub fn is_unit(word: Str) -> Bool { word == "%" or kilograms_in(word) is not none }

pub fn is_water(word: Str) -> Bool { word.lower_ascii() is "water" | "moisture" }

pub fn is_product_mark(word: Str) -> Bool { bare(word).lower_ascii() == "product" }

pub fn is_measure(word: Str) -> Bool {
  word is "weight" | "wt" | "mass" | "matter" | "solids" | "substance" | "content" | "equivalent"
}

pub fn is_name_word(word: Str) -> Bool {
  not (word is "," | "of" | "at" or is_number(word) or is_unit(word) or is_water(word))
    and not is_measure(word)
    and not is_product_mark(word)
}

// A word in lower case, from one of an arrow's lines. It's set off if it begins that line, or comes
// after punctuation.
pub data Word { text: Text, line: Size, is_set_off: Bool }

pub fn lower_words(text: Str, line: Size = 0) -> List<Word> {
  var words = List<Word>(), is_set_off = true
  for token in take tokens_of(text.lower_ascii()) {
    is_punctuation = token == ","
    if not is_punctuation { words.push(Word { text: token, line, is_set_off }) }
    is_set_off = is_punctuation
  }

  words
}

// A figure where it stands among some words, so that a rule can look at what's around it.
pub type Mention { words: [Word], unit_at: Size }

pub fn mentions_in(words: [Word]) -> List<Mention> {
  var found = List<Mention>()
  for at, word in words {
    if is_unit(word.text) { found.push(Mention { words, unit_at: at }) }
  }

  found
}

pub fn Mention.number(self) -> Str { @word(@unit_at - 1).text }

pub fn Mention.unit(self) -> read Word { @word(@unit_at) }

// Counts back from the number. There are empty words past either end.
pub fn Mention.before(self, count: Size = 1) -> read Word { @word(@unit_at - 1 - count) }

// Counts on from the unit.
pub fn Mention.after(self, count: Size = 1) -> read Word { @word(@unit_at + count) }

fn Mention.word(self, at: Int) -> read Word { @words.get(at) else no_word }

const no_word = Word { text: "", line: 0, is_set_off: false }
