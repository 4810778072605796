// Guesses which word was meant by a misspelled one.

// Returns the first of the closest words, if it's within one slip, or two for a longer word. Case
// is ignored. At least one character has to survive, or "x" would suggest "y".
pub fn likely_meant(typed: Str, words: [Str]) -> Text? {
  letters = typed.lower_ascii().char_list()
  var allowed = if letters.size <= 5 { 1 } else { 2 }, best: Text? = none
  for word in words {
    // This keeps a very long word cheap, since it's never compared.
    if (word.char_count() - letters.size).abs() > allowed { continue }
    slips = distance(letters, word.lower_ascii().char_list())
    if slips <= allowed and slips < max(letters.size, word.char_count()) {
      best = word
      allowed = slips - 1
    }
  }

  best
}

// Counts the characters that have to be added, dropped, changed or swapped with a neighbor.
fn distance(a: [Char], b: [Char]) -> Int {
  claim result >= 0

  // Item j of a row is the distance from a prefix of a to the first j characters of b.
  var row = List<Int>.filled_by(b.size + 1, j => j), earlier = copy row
  for i, from_a in a {
    invariant every j, cost in row { 0 <= cost <= i + j }
    invariant every j, cost in earlier { 0 <= cost <= i + j }

    var next: List<Int> = [i + 1]
    for j, from_b in b {
      var cost = min(row[j] + if from_a == from_b { 0 } else { 1 }, min(row[j + 1], next[j]) + 1)
      if i > 0 and j > 0 and from_a == b[j - 1] and a[i - 1] == from_b {
        cost = min(cost, earlier[j - 1] + 1)
      }

      next.push(cost)
    }

    earlier = row
    row = next
  }

  row[b.size]
}
