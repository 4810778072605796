// Guesses which word was meant by a misspelled one.

// Returns the first of the closest words, if it's within one slip, or two for a longer word. Case
// is ignored. At least one character has to survive, or "x" would suggest "y".
pub fn likely_meant(typed: Str, words: [Str]) -> Text? {
  letters = typed.lower_ascii().char_list()
  var too_many: Slips = if letters.size <= 5 { 2 } else { 3 }
  var best: Text? = none, candidate = List<Char>()
  for word in words {
    candidate.clear()
    for c in word.chars { candidate.push(c.lower_ascii()) }
    slips = distance(letters, candidate, too_many)
    if slips < too_many and slips < max(letters.size, candidate.size) {
      best = word
      too_many = slips
    }
  }

  best
}

// The search branches at each slip, so it has to stop after a few.
type Slips = Int where 0 <= it <= 3

// Counts the characters that have to be added, dropped, changed or swapped with a neighbor, and
// stops counting at the limit.
fn distance(typed: [Char], word: [Char], limit: Slips) -> Slips {
  decreases limit
  claim result <= limit

  if (typed.size - word.size).abs() >= limit { return limit }
  var same = 0
  while same < typed.size and same < word.size and typed[same] == word[same] { same += 1 }

  (a, b) = (typed[same..], word[same..])
  if a.is_empty() or b.is_empty() { return a.size + b.size }

  left = limit - 1
  var rest =
    min(distance(a[1..], b[1..], left), min(distance(a[1..], b, left), distance(a, b[1..], left)))
  if a.size > 1 and b.size > 1 and a[0] == b[1] and a[1] == b[0] {
    rest = min(rest, distance(a[2..], b[2..], left))
  }

  1 + rest
}
