// Asks whether a percentage is the water in its stream. It's taken to be, unless one of these rules
// finds a sign that it's of something else. They're in the order in which wording.stet applies
// them, from the words right beside a percentage out to the whole of its arrow.
import unicode
import ./ratio { Ratio }
import ./words {
  BadLine, BadWording, Line, Mention, Word, bare, clauses_of, is_name_word, is_number,
  is_product_mark, is_water, lower_words, mentions_in,
}

// Refuses "loss 5%", "starch content 25%", "20% water removed" and "20% water of roots". A stream
// that's called "loss" may still be marked 100%.
pub fn refuse_share_beside(figure: Mention) {
  before = figure.before().text
  if not is_percentage(figure) or (figure.number() == "100" and not is_yield(before)) { return }

  is_other_share = if is_water(figure.after().text) {
    is_share(figure.after(2).text) or figure.after(2).text == "of"
  } else {
    is_share(before) or (before == "content" and not is_water(figure.before(2).text))
  }

  if is_other_share {
    fail BadWording { message: "a percentage has to be the share of water in its own stream" }
  }
}

// Refuses "25% starch". Any other word than these might say what the percentage is of.
pub fn refuse_word_after_percentage(word: Str) {
  if not (is_water(word) or is_number(word) or is_product_mark(word)) { fail not_of_water(word) }
}

// Refuses "of roots" on any line that comes after a percentage.
pub fn refuse_line_after_percentage(earlier: [Line], first_word: Str) {
  if first_word.lower_ascii() is "of" | "by" | "per" and earlier.any(line => line.text.has('%')) {
    fail not_of_water(first_word)
  }
}

// Refuses "roots, starch 25%". In "starch 25%" the starch is the stream, but where the stream has
// other words too, it may be what the percentage is of.
pub fn refuse_named_percentage(lines: [Line]) {
  clauses = lines.flat_map(line => clauses_of(line.text))
  if clauses.count(clause => clause.any(word => is_name_word(word))) <= 1 { return }

  var words = List<Word>()
  for at, line in lines { words.append(lower_words(line.text, at)) }
  words.retain(word => not links_name(word.text))

  for figure in mentions_in(words) {
    if not is_percentage(figure) or figure.number() is "?" | "100" { continue }
    (name, line) = (figure.before().text, figure.unit().line)
    is_bare = not (is_water(figure.after().text) and figure.after().line == line)
    if is_bare and is_name_word(name) and name is not ("" | "mc") {
      message = "this could be the share of \"{name}\". {ask_for_water(figure)}"
      fail BadLine { line, message }
    }
  }
}

// Refuses "yield of 40%". If a yield or a loss is named anywhere on an arrow, any of its
// percentages could be that one.
pub fn refuse_share_on_arrow(lines: [Line]) {
  shares = lines.flat_map(line => shares_in(line.text))
  share = shares.first() else return
  for words in stacked_words(lines) {
    for figure in mentions_in(words) {
      number = figure.number()
      if not is_percentage(figure) or number == "?" or says_water(figure) { continue }
      if Ratio.parse(number) == Ratio.of(100) and shares.all(word => is_loss(word)) { continue }
      message = "\"{share}\" makes it unclear what {number}% is of. {ask_for_water(figure)}"
      fail BadLine { line: figure.unit().line, message }
    }
  }
}

fn is_percentage(figure: Mention) -> Bool { figure.unit().text == "%" }

fn is_yield(word: Str) -> Bool { word is "yield" | "recovery" | "share" }

fn is_loss(word: Str) -> Bool { word is "loss" | "losses" | "lost" | "removed" }

fn is_share(word: Str) -> Bool { is_yield(word) or is_loss(word) }

// Finds them even in a longer word, such as "peel-loss".
fn shares_in(text: Str) -> List<Text> {
  lower = text.lower_ascii()
  parts = unicode.split_where(lower, char => not unicode.is_letter(char))
  parts.filter(is_share).map(part => copy part)
}

// These may stand between a name and its percentage, as in "starch content at 25%".
fn links_name(word: Str) -> Bool { word is "content" | "at" }

// Two more may stand between a word for water and its percentage, as in "moisture content of 12%".
fn links_water(word: Str) -> Bool { links_name(word) or word is "of" | "is" }

// Returns the words of each stack of lines, without those that only link.
fn stacked_words(lines: [Line]) -> List<List<Word>> {
  var stacks = List<List<Word>>(), stack_of = List<Size>()
  for at, line in lines {
    stack_of.push(line.above.first().map(upper => stack_of[upper]) else stacks.size)
    if line.above.is_empty() { stacks.push([]) }
    stacks[stack_of[at]].append(lower_words(line.text, at))
  }

  for edit words in stacks { words.retain(word => not links_water(word.text)) }
  stacks
}

// Whether a percentage has a word for water of its own. One that's between two percentages goes
// with the first, as in "12% water, 40%", unless it's set off from that, as in "40%, water 12%".
fn says_water(figure: Mention) -> Bool {
  (before, after) = (figure.before(), figure.after())
  goes_with_earlier = figure.before(2).text == "%" and not before.is_set_off
  goes_with_later = figure.after(3).text == "%" and after.is_set_off
  (is_water(bare(before.text)) and not goes_with_earlier)
    or (is_water(bare(after.text)) and not goes_with_later)
}

fn ask_for_water(figure: Mention) -> Text {
  "If it's the share of water, write \"{figure.number()}% water\""
}

fn not_of_water(word: Str) -> BadWording {
  BadWording {
    message: "a percentage has to be of water, so write \"% water\" and not \"% {word}\"",
  }
}
