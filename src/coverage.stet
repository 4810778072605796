// Works out which directives a cleanup may edit, given a tool's list of lines.
import ./directives { Directive }
import ./timeline { Line }

// Returns whether the list covers each directive. With no list, they're all covered.
internal fn covered_by(lines: [Line]?, directives: [Directive]) -> List<Bool> {
  listed = lines else return List.filled(directives.size, true)
  sorted = listed.sorted()
  directives.map(directive => has_line_in(sorted, directive.start.line, directive.last_line))
}

// This searches the list, since a comment may span any number of lines.
fn has_line_in(lines: [Line], first: Line, last: Line) -> Bool {
  proved require lines.is_sorted()

  lines.get(lines.partition_point(line => line < first)) is some(next) and next <= last
}
