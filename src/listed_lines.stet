// Works out which directives a tool's list of lines covers.
import ./directives { Directive }
import ./timeline { Line, Step }

// With no list, every directive is covered. listed_lines_law.stet puts this in terms of the
// comments.
pub spec fn is_covered(directive: Directive, step: Step, lines: [Line]?) -> Bool {
  listed = lines else return true
  any line in listed {
    directive.start.line <= line <= directive.last_line
      or (step.action is :silence_line(silenced) and silenced == line)
  }
}

// Returns whether the list covers each directive.
internal fn covered_by(lines: [Line]?, directives: [Directive], steps: [Step]) -> List<Bool> {
  proved require directives.size == steps.size
  claim result.size == directives.size
  claim every index, directive in directives {
    result[index] == is_covered(directive, steps[index], lines)
  }

  listed = lines else return List.filled(directives.size, true)
  sorted = listed.sorted()
  List.filled_by(directives.size, index => {
    // A disable-line silences a line of its own, so the second test only adds a disable-next-line.
    has_line_in(sorted, directives[index].start.line, directives[index].last_line)
      or (steps[index].action is :silence_line(line) and has_line_in(sorted, line, line))
  })
}

// This searches the list, since a comment may span any number of lines.
fn has_line_in(lines: [Line], first: Line, last: Line) -> Bool {
  proved require lines.is_sorted()
  claim result == any line in lines { first <= line <= last }

  lines.get(lines.partition_point(line => line < first)) is some(next) and next <= last
}
