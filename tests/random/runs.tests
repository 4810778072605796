// Runs the checks on many files.
import ./checks { expect_all, expect_cleanup, expect_model }
import ./files { File, Kind, ListedLine, Note, Spot }
import ./generator { Mix, random_files }

test "random files agree with the model, and keep the rules" {
  for file in random_files(2027, 400) { expect_all(file) }
}

test "random files agree with the model when only some rules ran" {
  for file in random_files(2028, 400, Mix { with_rules_run: :all_files }) {
    expect_model(file)
    expect_cleanup(file)
  }
}

test "sound random files are cleaned up as the model says, and keep the rules" {
  mix = Mix { with_flaws: :no_files, with_rules_run: :one_in(2) }
  for file in random_files(2029, 400, mix) { expect_cleanup(file) }
}

test "random files are cleaned up as the model says on just some lines, and keep the rules" {
  mix = Mix { with_flaws: :one_in(3), with_rules_run: :one_in(3), with_lines: :all_files }
  for file in random_files(2030, 600, mix) { expect_cleanup(file) }
}

test "random files with many dates are cleaned up as the model says, and keep the rules" {
  mix = Mix { is_mostly_dated: true, with_rules_run: :one_in(4), with_lines: :one_in(4) }
  for file in random_files(2031, 500, mix) { expect_cleanup(file) }
}

test "random files with no prefix are cleaned up as the model says, and keep the rules" {
  mix = Mix { with_flaws: :one_in(3), has_prefix: false }
  for file in random_files(2032, 400, mix) { expect_cleanup(file) }
}

// Random files seldom have one idle pair inside another.
test "each short run of saves, restores and a block is cleaned up rightly on any of its lines" {
  var file = File { notes: [], content: [], findings: [], ran: none, listed: none }
  var listed = List<ListedLine>()
  for line in 1..=5 {
    spot = Spot { line, column: 1 }
    kind = if line == 2 {
      each(Kind.save, Kind.restore, Kind.disable)
    } else {
      each(Kind.save, Kind.restore)
    }

    file.notes.push(Note { spot, extra_lines: 0, kind, names: [], flaw: :sound })
    file.findings.push((:a, spot))
    if each(false, true) { listed.push(line) }
  }

  expect_cleanup(File { ..file, listed })
}

test "generated files agree with the model, and keep the rules" (file: File) { expect_all(file) }
