// Runs the checks on many files.
import random
import ./checks { expect_all, expect_cleanup, expect_model }
import ./files { File, Kind, ListedLine, Note, Rule, Spot, max_line, max_listed_line }
import ./generator { random_file }

// Generated lists are short and mostly flawed, so these files are longer and mostly sound.
test "random files agree with the model, and keep the rules" {
  var rng = random.new(2027)
  for _ in 0..400 { expect_all(random_file(edit rng)) }
}

test "random files agree with the model when only some rules ran" {
  var rng = random.new(2028)
  for _ in 0..400 {
    file = File { ..random_file(edit rng), ran: Rule.all.filter(_ => rng.below(3) > 0) }
    expect_model(file)
    expect_cleanup(file)
  }
}

// One ignored directive keeps all later closers, so these files have none.
test "sound random files are cleaned up as the model says, and keep the rules" {
  var rng = random.new(2029)
  for _ in 0..400 {
    var file = random_file(edit rng)
    for edit note in file.notes { note.flaw = :sound }
    if rng.below(2) == 0 { file.ran = Rule.all.filter(_ => rng.below(3) > 0) }
    expect_cleanup(file)
  }
}

test "random files are cleaned up as the model says on just some lines, and keep the rules" {
  var rng = random.new(2030)
  for _ in 0..600 {
    var file = random_file(edit rng)
    if rng.below(3) > 0 {
      for edit note in file.notes { note.flaw = :sound }
    }

    if rng.below(3) == 0 { file.ran = Rule.all.filter(_ => rng.below(3) > 0) }
    file.listed = List<ListedLine>.filled_by(rng.below(20), _ => 1 + rng.below(max_listed_line))
    expect_cleanup(file)
  }
}

test "random files with many dates are cleaned up as the model says, and keep the rules" {
  var rng = random.new(2031)
  for _ in 0..500 {
    var file = random_file(edit rng)
    for edit note in file.notes {
      if rng.below(3) == 0 { note.kind = Kind.all[rng.below(Kind.all.size)] }
      can_expire = note.kind is not :enable | :save | :restore
      note.flaw = if can_expire and rng.below(4) > 0 { :dated } else { :sound }
    }

    if rng.below(4) == 0 { file.ran = Rule.all.filter(_ => rng.below(3) > 0) }
    if rng.below(4) == 0 {
      file.listed = List<ListedLine>.filled_by(9, _ => 1 + rng.below(max_line))
    }

    expect_cleanup(file)
  }
}

test "random files with no prefix are cleaned up as the model says, and keep the rules" {
  var rng = random.new(2032)
  for _ in 0..400 {
    var file = File { ..random_file(edit rng), has_prefix: false }
    if rng.below(3) > 0 {
      for edit note in file.notes { note.flaw = :sound }
    }

    expect_cleanup(file)
  }
}

// Random files seldom have one idle pair inside another.
test "each short run of saves, restores and a block is cleaned up rightly on any of its lines" {
  var file = File { notes: [], content: [], findings: [], ran: none, listed: none }
  var listed = List<ListedLine>()
  for line in 1..=5 {
    spot = Spot { line, column: 1 }
    kind = if line == 2 {
      each(Kind.save, Kind.restore, Kind.disable)
    } else {
      each(Kind.save, Kind.restore)
    }

    file.notes.push(Note { spot, extra_lines: 0, kind, names: [], flaw: :sound })
    file.findings.push((:a, spot))
    if each(false, true) { listed.push(line) }
  }

  expect_cleanup(File { ..file, listed })
}

test "generated files agree with the model, and keep the rules" (file: File) { expect_all(file) }
