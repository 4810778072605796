// Reads or rewrites one comment: PREFIX VERB [NAME, …] [until=YYYY-MM-DD] [-- REASON]
//
// White space is Unicode's throughout. Str's own `trim` and `words` would miss a no-break space.
import time { Date }
import unicode
import ./catalog { Catalog, expiry_marker, is_name_separator, is_reason_marker }
import ./suggest { likely_meant }

// Only a verb that silences can expire, since an enable that expired would switch its rules off.
pub table Verb      | word: Str           | takes_names: Bool | can_expire: Bool {
  disable_line      | "disable-line"      | true              | true
  disable_next_line | "disable-next-line" | true              | true
  disable_file      | "disable-file"      | true              | true
  disable           | "disable"           | true              | true
  enable            | "enable"            | true              | false
  save              | "save"              | false             | false
  restore           | "restore"           | false             | false
}

// A directive that was understood. With no names, it's about every rule.
pub data Instruction {
  verb: Verb,
  names: List<Text> = [],
  expiry: Date? = none,
  reason: Text? = none,
}

// A word that isn't a verb, a rule or a group.
pub data Typo { word: Text, suggestion: Text? }

pub type Mistake =
  | missing_verb
  | comma_without_name
  | names_not_allowed
  | expiry_not_allowed
  | second_expiry
  | expiry_in_reason
  | bad_date(Text)

pub type Reading = understood(Instruction) | misspelled(List<Typo>) | malformed(Mistake)

// An enable, a save or a restore that expired could switch rules off, and a save or a restore with
// names would do more than it says.
pub spec fn fits_its_verb(instruction: Instruction) -> Bool {
  match instruction.verb {
    :save | :restore => instruction.expiry is none and instruction.names.is_empty()
    :enable => instruction.expiry is none
    :disable_line | :disable_next_line | :disable_file | :disable => true
  }
}

// Returns none if the comment isn't meant as a directive.
pub fn read_comment(comment: Str, prefix: Str, catalog: Catalog) -> Reading? {
  claim if result is some(:understood(instruction)) {
    fits_its_verb(instruction) and every name in instruction.names { catalog.has_name(name) }
  }

  (word, arguments) = cut_word(try after_prefix(comment, prefix))
  if prefix.is_empty() and not looks_like_verb(word) { return none }
  if word.is_empty() { return :malformed(:missing_verb) }

  verb = Verb.all.first_where(verb => verb.word == word)
    else return :misspelled([Typo { word, suggestion: suggested_verb(word) }])

  instruction = read_arguments(verb, arguments) catch mistake { return :malformed(mistake) }

  typos = instruction.names
    .filter(name => catalog.rules_named(name) is none)
    .map(name => Typo { word: name, suggestion: catalog.suggestion(name) })

  if typos.is_empty() { :understood(instruction) } else { :misspelled(typos) }
}

// Returns an understood directive's comment with only some of its names, which have to be given in
// their order. There has to be one at least, or the directive would come to mean every rule.
internal fn with_only_names(comment: Str, prefix: Str, names: [Text]) -> Text {
  (body, trailing_space) = unicode.split_suffix_where(comment, c => c.is_space())
  (_, rest) = cut_word(after_prefix(body, prefix) else panic("a directive has the prefix"))
  up_to_verb = body.trim_suffix(rest)
  (arguments, _) = cut_reason(rest)
  "{up_to_verb}{drop_other_names(arguments, names)}{rest.trim_prefix(arguments)}{trailing_space}"
}

// A dropped name takes the gap after it, or the gap before it if no later name stays. So what's
// left is still apart from the verb, the date and the reason.
fn drop_other_names(arguments: Str, names: [Text]) -> Text {
  claim terminates

  var text = "", reader = ArgumentReader { rest: arguments }

  // On the way to a name that stays, each word is paired with the gap after it.
  for name in names {
    text.add(reader.next_gap())
    while reader.next_word() is some(word) and word != name {
      decreases reader.rest.size

      gap = reader.next_gap()
      text.add(if is_expiry(word) { "{word}{gap}" } else { left_of_gap(gap) })
    }

    text.add(name)
  }

  // After the last of them, each word is paired with the gap before it.
  loop {
    decreases reader.rest.size

    gap = reader.next_gap()
    word = reader.next_word() else return text + gap
    text.add(if is_expiry(word) { "{gap}{word}" } else { left_of_gap(gap) })
  }
}

fn is_expiry(word: Str) -> Bool { word.starts_with(expiry_marker) }

// Of a gap with a line break, a dropped name takes only the commas. Otherwise the code after the
// comment would move up, maybe onto a silenced line.
fn left_of_gap(gap: Str) -> Text {
  if gap.chars.any(is_line_break) { gap.replace(",", "") } else { "" }
}

// Reads a directive's names and date as words, with gaps of commas and white space between them.
type ArgumentReader { rest: Str }

fn ArgumentReader.next_gap(edit self) -> Str {
  (gap, rest) = unicode.split_prefix_where(@rest, is_name_separator)
  @rest = rest
  gap
}

fn ArgumentReader.next_word(edit self) -> Str? {
  (word, rest) = unicode.split_prefix_where(@rest, c => not is_name_separator(c))
  @rest = rest
  if word.is_empty() { none } else { word }
}

// Whether a directive has a line break between its "--" and the last word of its reason.
internal fn has_break_in_reason(comment: Str, prefix: Str) -> Bool {
  (_, rest) = cut_word(after_prefix(comment, prefix) else return false)
  cut_reason(rest).1.chars.any(is_line_break)
}

fn is_line_break(c: Char) -> Bool { c is '\n'..='\r' | '\u{85}' | '\u{2028}' | '\u{2029}' }

// A prefix such as "lint" has to be a whole word, or it would claim "linting is slow".
fn after_prefix(comment: Str, prefix: Str) -> Str? {
  from comment

  rest = try unicode.trim(comment).strip_prefix(prefix)
  is_joined = rest.chars.first() is some(next) and not next.is_space()
  if is_joined and ends_in_word(prefix) { none } else { rest }
}

// An accent or a vowel sign belongs to the character before it.
fn ends_in_word(text: Str) -> Bool {
  text.char_list().last_where(c => not is_mark(c)) is some(last)
    and (unicode.is_letter(last) or unicode.is_digit(last))
}

fn is_mark(c: Char) -> Bool {
  unicode.category(c) is :nonspacing_mark | :spacing_mark | :enclosing_mark
}

// With no prefix, only the first word sets a directive apart from prose. A near miss counts if it
// has a hyphen, so that "disabled" and "same" are left alone.
fn looks_like_verb(word: Str) -> Bool {
  Verb.all.any(verb => verb.word == word)
    or word.starts_with("disable-")
    or (word.has('-') and suggested_verb(word) is not none)
}

fn suggested_verb(typed: Str) -> Text? { likely_meant(typed, Verb.all.map(verb => verb.word)) }

fn read_arguments(verb: Verb, text: Str) -> Instruction fails Mistake {
  claim if succeeds { result.verb == verb and fits_its_verb(result) }

  (arguments, after_marker) = cut_reason(text)
  reason = unicode.trim(after_marker)
  var instruction = Instruction { verb, reason: if reason.is_empty() { none } else { reason } }
  for word in unicode.split_where(arguments, is_name_separator) {
    if word.strip_prefix(expiry_marker) is some(date) {
      if not verb.can_expire { fail :expiry_not_allowed }
      if instruction.expiry is not none { fail :second_expiry }
      instruction.expiry = Date.parse(date) else fail :bad_date(date)
    } else if not word.is_empty() {
      if not verb.takes_names { fail :names_not_allowed }
      instruction.names.push(word)
    }
  }

  // What's left of a list of names mustn't be taken to mean every rule.
  if instruction.names.is_empty() and arguments.has(',') { fail :comma_without_name }

  // A date that was read as part of the reason would never take effect.
  if verb.can_expire and mentions_expiry(reason) { fail :expiry_in_reason }

  instruction
}

// Inside a word, the marker counts only before a date, so that "wait_until=load" is left alone.
fn mentions_expiry(reason: Str) -> Bool {
  unicode.words(reason).any(is_expiry)
    or reason.split_text(expiry_marker)[1..].any(starts_with_date)
}

fn starts_with_date(text: Str) -> Bool {
  Date.parse(text.first_bytes("YYYY-MM-DD".size)) is not none
}

// Returns what's before the marker, and what's after it up to the end of the last word.
// The marker has to be a word of its own, or "disable --no-tabs" would silence every rule.
fn cut_reason(text: Str) -> (Str, Str) {
  for start, byte in text.bytes {
    if byte != '-' or (start > 0 and not ends_in_space(text[..start])) { continue }
    (word, rest) = cut_word(text[start..])
    if is_reason_marker(word) { return (text[..start], rest) }
  }

  (text, "")
}

// Returns the first word, which is empty if there's none, and all that follows it.
fn cut_word(text: Str) -> (Str, Str) {
  unicode.split_prefix_where(unicode.trim(text), c => not c.is_space())
}

fn ends_in_space(text: Str) -> Bool {
  not unicode.split_suffix_where(text, c => c.is_space()).1.is_empty()
}
