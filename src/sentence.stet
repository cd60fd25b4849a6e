// Words a bundle as one line of plain text.
import unicode
import ./verb { Verb }

const longest_name = 60  // in the characters that a person sees

// How many of a bundle's people are named. A third name is no longer than "and 1 other".
pub fn people_to_name(people: Int) -> Int {
  require people >= 1
  claim 1 <= result <= min(people, 3)
  claim people - result != 1

  if people <= 3 { people } else { 2 }
}

pub type Object = thing(Text) | things(Int, collection: Text?)

// `others` is how many people there are besides those in `names`.
pub fn write(names: [Text], others: Int, verb: Verb, object: Object) -> Text {
  claim if others > 0 and not names.is_empty() { says_others(result, others) }
  claim if object is :things(count, _) { says_things(result, count) }

  who = subject(names, others)
  phrase = one_line(verb.phrase)
  what = match object {
    :thing(name) => object_name(name)
    :things(count, collection) => "{count.with_commas()} {one_line(verb.things)}{place(collection)}"
  }

  line: Text = "{who} {phrase} {what}"

  prove if object is :things(count, _) {
    appears_at(line, " " + decimal_with_commas(count) + " ", who.size + 1 + phrase.size)
  }

  line
}

pub spec fn says_others(line: [u8], others: Int) -> Bool { line.contains(and_others(others) + " ") }

pub spec fn says_things(line: [u8], things: Int) -> Bool {
  line.contains(" " + decimal_with_commas(things) + " ")
}

spec fn and_others(others: Int) -> [u8] { " and " + decimal_with_commas(others) + " others" }

fn subject(names: [Text], others: Int) -> Text {
  claim if others > 0 and not names.is_empty() { result.ends_with(and_others(others)) }

  var subjects = names.map(name => shortened(name) else "Someone")
  if others > 0 { subjects.push("{others.with_commas()} others") }
  listed(subjects)
}

fn object_name(name: Str) -> Text { shortened(name) else "something" }

fn place(collection: Text?) -> Text {
  if collection is some(name) { " in {object_name(name)}" } else { "" }
}

fn listed(items: [Text]) -> Text {
  require not items.is_empty()

  last = items.size - 1
  if last == 0 { items[0] } else { "{items[..last].join(", ")} and {items[last]}" }
}

// People choose their own names, so one mustn't break the line or turn the rest of it around.
fn one_line(text: Str) -> Text {
  words = unicode.split_where(text, c => c.is_space() or c.is_unsafe_to_print())
  words.filter(word => not word.is_empty()).join(" ")
}

// Returns none if what's kept of the name has nothing that can be shown.
fn shortened(name: Str) -> Text? {
  line = one_line(name)
  is_long = unicode.grapheme_count(line) > longest_name
  kept: Str = if is_long {
    unicode.first_graphemes(line, longest_name - 1).trim_end()
  } else {
    line
  }

  if not is_visible(kept) { return none }
  if is_long { "{kept}…" } else { line }
}

const blank_braille_cell = '\u{2800}'

// Whether the text would leave any mark in a sentence. `is_blank` knows only some of what doesn't.
pub fn is_visible(text: Str) -> Bool {
  one_line(text)
    .char_list()
    .any(c => c != ' ' and c != blank_braille_cell and not unicode.is_default_ignorable(c))
}
