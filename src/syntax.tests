import random
import unicode
import ./catalog { Group }

fn reading(comment: Str, prefix: Str = "lint:") -> Reading? {
  style = Group { name: "style", rules: ["rule-a", "rule-b"] }
  catalog = Catalog.new(["rule-a", "rule-b", "règle"], [style]) catch _ { panic("it's valid") }
  read_comment(comment, prefix, catalog)
}

test "each verb is read" {
  verb = each(Verb.all)
  expect reading(" lint: {verb.word} ") == :understood(Instruction { verb })
}

test "names are separated by commas, spaces or both" {
  names = each("rule-a,style", "rule-a style", "rule-a ,\r\n\tstyle,", "rule-a\u{c}style")
  expect reading("lint:enable {names}")
    == :understood(Instruction { verb: :enable, names: ["rule-a", "style"] })
}

test "a directive may have an expiry date and a reason" {
  expect reading("lint: disable règle until=2028-02-29 -- déjà vu, see -- #12 ")
    == :understood(Instruction {
      verb: :disable,
      names: ["règle"],
      expiry: Date.of(2028, 2, 29),
      reason: "déjà vu, see -- #12",
    })

  expect reading("lint: save --- why") == :understood(Instruction { verb: :save, reason: "why" })
  expect reading("lint: disable --") == :understood(Instruction { verb: :disable })
}

test "a prefix may be a word, or be joined to the verb" {
  (prefix, comment) = each(("lint", "lint save"), ("lint-", "lint-save"), ("", " save"))
  expect reading(comment, prefix) == :understood(Instruction { verb: :save })
}

test "prose isn't a directive" {
  expect reading(each("", "disable", "see lint: disable", "// lint: disable")) is none
  expect reading("linting is slow", "lint") is none
  expect reading(each("", "disabled for now", "same as above", "well-known"), "") is none
}

test "a mistake is named" {
  expect reading("lint:") == :malformed(:missing_verb)
  expect reading("lint: disable ,") == :malformed(:comma_without_name)
  expect reading("lint: restore rule-a") == :malformed(:names_not_allowed)
  expect reading("lint: enable until=2030-01-01") == :malformed(:expiry_not_allowed)
  expect reading("lint: disable until=2030-01-01 until=2031-01-01") == :malformed(:second_expiry)
  expect reading("lint: disable -- slow until=2030-01-01") == :malformed(:expiry_in_reason)
}

test "an expiry has to be a real date" {
  date: Text = each("", "soon", "2027-02-29", "2027-1-8")
  expect reading("lint: disable until={date}") == :malformed(:bad_date(date))
}

test "a misspelled verb gets a suggestion" {
  typo = Typo { word: "disable-nxet-line", suggestion: "disable-next-line" }
  expect reading("lint: disable-nxet-line rule-a") == :misspelled([typo])
  expect reading("disable-nxet-line rule-a", "") == :misspelled([typo])
  expect reading("lint: hush") == :misspelled([Typo { word: "hush", suggestion: none }])
}

test "every misspelled name is listed" {
  expect reading("lint: disable stlye, rule-a, whatever") == :misspelled([
    Typo { word: "stlye", suggestion: "style" },
    Typo { word: "whatever", suggestion: none },
  ])
}

test "a slip never widens a directive to every rule or to all time" {
  rest = each("--rule-a", "- rule-a", "rule-a--why", "untill=2020-01-01", "until 2020-01-01")
  expect reading("lint: disable {rest}") is some(:misspelled(_))
}

test "any text after the prefix is answered" (verb: Verb, pieces: List<Text>) {
  expect reading("lint: {verb.word} {pieces.join(" ")}") is not none
  expect reading("lint:{pieces.join("")}") is not none
}

test "only the verbs that disable can expire" {
  expiry = Date.of(2030, 1, 1)
  for word in ["disable-line", "disable-next-line", "disable-file", "disable"] {
    expect reading("lint: {word} until=2030-01-01") is some(:understood(instruction))
      and instruction.expiry == expiry
    expect reading("lint: {word} -- until=2030-01-01") == :malformed(:expiry_in_reason)
  }

  for word in ["enable", "save", "restore"] {
    expect reading("lint: {word} until=2030-01-01") == :malformed(:expiry_not_allowed)
    expect reading("lint: {word} -- until=2030-01-01") is some(:understood(instruction))
      and instruction.expiry is none
      and instruction.reason == "until=2030-01-01"
  }
}

test "the dashes before a reason need white space on both sides" {
  rest = each("rule-a-- why", "rule-a,-- why", "rule-a --why", "rule-a --, why")
  expect reading("lint: disable {rest}") is some(:misspelled(_))
}

test "with no prefix, a word that begins with disable- is a directive, however far from a verb" {
  expect reading("disable-everything-here", "")
    == :misspelled([Typo { word: "disable-everything-here", suggestion: none }])
}

test "with no prefix, a near miss is a directive only if it has a hyphen" {
  expect reading("disabel-line", "")
    == :misspelled([Typo { word: "disabel-line", suggestion: "disable-line" }])
  expect reading(each("disabel", "Disable", "restored", "re-enable-it"), "") is none
}

test "a prefix that ends in a letter or a digit is a whole word" {
  prefix = each("lint", "LINT", "pep8")
  expect reading("{prefix}save", prefix) is none
  expect reading("{prefix}: save", prefix) is none
  expect reading("{prefix}\nsave", prefix) == :understood(Instruction { verb: :save })
  expect reading(prefix, prefix) == :malformed(:missing_verb)
}

test "case matters" {
  expect reading("Lint: save") is none
  expect reading("lint: Save") == :misspelled([Typo { word: "Save", suggestion: "save" }])
  expect reading("lint: disable Style")
    == :misspelled([Typo { word: "Style", suggestion: "style" }])
}

test "a comment holds just one directive" {
  expect reading("lint: disable rule-a\nlint: enable rule-a") is some(:misspelled(_))
}

test "a prefix is a whole word in any script" {
  prefix = each("qualité", "стиль", "lint٣")
  expect reading("{prefix}s are prose", prefix) is none
  expect reading("{prefix} save", prefix) == :understood(Instruction { verb: :save })
  expect reading("lint→save", "lint→") == :understood(Instruction { verb: :save })
}

test "a date in a reason is found even beside punctuation" {
  why = each("slow (until=2020-01-01)", "slow,until=2020-01-01.", "until=soon")
  expect reading("lint: disable -- {why}") == :malformed(:expiry_in_reason)
  expect reading("lint: disable -- wait_until=load is {why}") == :malformed(:expiry_in_reason)
}

test "a reason may mention until= or a date by itself" {
  why: Text = each("needs wait_until=load", "2020-01-01 was until 2021-01-01", "x_until=ééééééé")
  expect reading("lint: disable -- {why}")
    == :understood(Instruction { verb: :disable, reason: why })
}

test "a prefix that ends in a vowel sign or an accent is a whole word" {
  expect reading("वर्तनीकार ने लिखा", "वर्तनी") is none
  expect reading("qualite\u{301}s are prose", "qualite\u{301}") is none
}

test "no mark changes whether a prefix is a whole word" {
  for code in 0..0x2_0000 {
    mark = Char.of(u32(code)) else continue
    if not unicode.category(mark).label.starts_with("M") { continue }
    for base in ["e", "न", "8"] {
      expect after_prefix("{base}{mark}save", "{base}{mark}") is none
      expect after_prefix("{base}{mark}{mark} save", "{base}{mark}{mark}") == " save"
    }

    for base in [":", "⚠"] {
      expect after_prefix("{base}{mark}save", "{base}{mark}") == "save"
    }
  }
}

test "a dropped name takes the gap after it, or the gap before it if no kept name comes later" {
  comment = " lint: disable  a, b ,c\t-- a, b "
  expect with_only_names(comment, "lint:", ["b", "c"]) == " lint: disable  b ,c\t-- a, b "
  expect with_only_names(comment, "lint:", ["a", "c"]) == " lint: disable  a, c\t-- a, b "
  expect with_only_names(comment, "lint:", ["a"]) == " lint: disable  a\t-- a, b "
}

test "a date isn't a kept name" {
  comment = "disable a,b until=2030-01-01,c"
  expect with_only_names(comment, "", ["a"]) == "disable a until=2030-01-01"
  expect with_only_names(comment, "", ["c"]) == "disable until=2030-01-01,c"
}

test "a name that's also in the prefix, the verb or the reason is dropped only as a name" {
  expect with_only_names("-- a enable enable a b -- a", "-- a", ["b"]) == "-- a enable b -- a"
  expect with_only_names("lint-enable règle règles ", "lint-", ["règles"]) == "lint-enable règles "
}

const arguments: List<Text> = ["rule-a", "règle", "style", "until=2030-01-01"]
const gaps: List<Text> = [" ", ",", " ,\u{a0}\r\n", ",, ", ",\u{2028},"]

// Deletes whole pieces from a list of them, and so splits no text. Gap n comes before word n.
fn expect_rewrite(words: [Text], all_gaps: [Text], ending: Str, dropped: [Text]) {
  is_kept_name = words.map(word => not word.starts_with("until=") and not dropped.has(word))
  last_kept = is_kept_name.find_last_where(is_kept => is_kept) else return

  var pieces = List<Text>()
  for index, gap in all_gaps { pieces.extend([gap, words.get(index) else ""]) }
  comment = "\u{3000}lint:disable\t{pieces.join("")}{ending}"
  for index, word in words {
    if not dropped.has(word) { continue }
    pieces[2 * index + 1] = ""
    edit gap = pieces[if index < last_kept { 2 * index + 2 } else { 2 * index }]
    gap = if gap.has('\n') or gap.contains("\u{2028}") { gap.replace(",", "") } else { "" }
  }

  some(:understood(before)) = reading(comment) else panic("that's a sound directive")
  names = before.names.filter(name => not dropped.has(name))
  rewritten = with_only_names(comment, "lint:", names)
  expect rewritten == "\u{3000}lint:disable\t{pieces.join("")}{ending}"
  expect reading(rewritten) == :understood(Instruction { ..before, names })
}

test "a rewritten comment loses just what it should, and reads the same with its kept names" {
  var rng = random.new(2027)
  endings: List<Text> = ["", "\u{a0}", " --", " -- style, rule-a -- règle\n"]
  for _ in 0..3000 {
    words = List.filled_by(1 + rng.below(6), _ => arguments[rng.below(arguments.size)])
    if words.count(word => word.starts_with("until=")) > 1 { continue }
    all_gaps = List.filled_by(words.size + rng.below(2), _ => gaps[rng.below(gaps.size)])
    dropped = arguments[..3].filter(_ => rng.below(2) == 0)
    expect_rewrite(words, all_gaps, endings[rng.below(endings.size)], dropped)
  }
}
