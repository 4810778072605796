test "each kind of slip counts as one" {
  typed = each("sve", "saave", "sove", "svae")
  expect distance(typed.char_list(), "save".char_list(), 3) == 1
}

expect distance("kitten".char_list(), "sitting".char_list(), 3) == 3
expect distance("".char_list(), "abc".char_list(), 3) == 3

test "the closest word wins, and then the first" {
  expect likely_meant("no-tabz", ["no-taps", "no-tabs", "no-taby"]) == "no-tabs"
  expect likely_meant("RÈGLE", ["règle"]) == "règle"
}

test "a distant word isn't suggested" {
  expect likely_meant(each("", "x", "sole", "restaurant"), ["y", "save", "restore"]) is none
  expect likely_meant("save".repeat(100_000), ["save"]) is none
}

test "a word of over five characters is allowed two slips, and a shorter one is allowed one" {
  expect likely_meant(each("abcdXY", "abcdefXY", "bacdfe"), ["abcdef"]) == "abcdef"
  expect likely_meant(each("abcXYZ", "abcdefXYZ", "abcdX", "àbcdé"), ["abcdef"]) is none
  expect likely_meant(each("abcde", "abcXef"), ["abcdef"]) == "abcdef"
}

test "a closer word beats an earlier one" {
  expect likely_meant("abcdef", ["abcdXY", "abcdeX", "abcXYf"]) == "abcdeX"
}

// The definition of the distance, which tries every slip at the front of the words.
fn plain_distance(a: Str, b: Str) -> Int {
  if a.is_empty() or b.is_empty() { return a.size + b.size }
  changed = plain_distance(a[1..], b[1..]) + if a[0] == b[0] { 0 } else { 1 }
  least = min(changed, 1 + min(plain_distance(a[1..], b), plain_distance(a, b[1..])))
  is_swap = a.size > 1 and b.size > 1 and a[0] == b[1] and a[1] == b[0]
  if is_swap { min(least, 1 + plain_distance(a[2..], b[2..])) } else { least }
}

fn words_up_to(size: Int) -> List<Text> {
  var words: List<Text> = [""]
  for _ in 0..size {
    words = [Text()] + words.flat_map(word => ["{word}a", "{word}b", "{word}c"])
  }

  words
}

test "the distance between any two short words is the plain one, up to the limit" {
  words = words_up_to(4)
  a = each(words)
  for b in words {
    slips = plain_distance(a, b)
    for limit in 0..=3 {
      expect distance(a.char_list(), b.char_list(), limit) == min(slips, limit)
    }
  }
}

test "slips are counted in characters, whatever their case or their size in bytes" {
  expect likely_meant("notabs", ["NoTABS"]) == "NoTABS"
  expect likely_meant("стил", ["стиль"]) == "стиль"
}

test "a single character that survives gets a suggestion" {
  expect likely_meant("E", ["W", "E1"]) == "E1"
}

// The rule in NOTES.md. Nothing survives if it takes as many slips as the longer word has letters.
fn plain_suggestion(typed: Str, words: [Str]) -> Text? {
  near = words.filter(word => {
    slips = plain_distance(typed, word)
    slips <= (if typed.size > 5 { 2 } else { 1 }) and slips < max(typed.size, word.size)
  })

  near.min_by(word => plain_distance(typed, word)).map(word => Text(word))
}

test "the suggestion for any short word, out of any two, is the one that the rule gives" {
  words = words_up_to(3)
  typed = each(words)
  for first in words {
    for second in words {
      expect likely_meant(typed, [first, second]) == plain_suggestion(typed, [first, second])
    }
  }
}
