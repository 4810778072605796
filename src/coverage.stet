// Works out which directives a cleanup may edit, given a tool's list of lines.
import ./directives { Directive }
import ./timeline { Line, Step }

// Returns whether the list covers each directive. With no list, they're all covered.
internal fn covered_by(lines: [Line]?, directives: [Directive], steps: [Step]) -> List<Bool> {
  proved require directives.size == steps.size

  listed = lines else return List.filled(directives.size, true)
  sorted = listed.sorted()
  List.filled_by(directives.size, index => {
    // A disable-line silences a line of its own, so the second test only adds a disable-next-line.
    has_line_in(sorted, directives[index].start.line, directives[index].last_line)
      or (steps[index].action is :silence_line(line) and has_line_in(sorted, line, line))
  })
}

// This searches the list, since a comment may span any number of lines.
fn has_line_in(lines: [Line], first: Line, last: Line) -> Bool {
  proved require lines.is_sorted()

  lines.get(lines.partition_point(line => line < first)) is some(next) and next <= last
}
