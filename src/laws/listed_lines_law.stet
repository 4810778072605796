// Proves the two rules of a list of lines, in terms of the comments that a tool passes in.
import time { Date }
import ../directives { Comment }
import ../findings { Finding }
import ../listed_lines { is_covered }
import ../scopes { Edit, Parser, Scopes }
import ../syntax { read_comment }
import ../timeline { Line }
import ../specs/directive_meaning { silences_next_line }

// Whether a line is one of a comment's own, or the one that it silences as a disable-next-line.
spec fn covers(line: Line, comment: Comment, parser: Parser, content: [Line], today: Date) -> Bool {
  last_line = comment.last_line else comment.start.line
  comment.start.line <= line <= last_line
    or (read_comment(comment.text, parser.prefix, parser.catalog) is some(:understood(instruction))
      and instruction.verb == :disable_next_line
      and today <= (instruction.expiry else today)
      and silences_next_line(:silence_line(line), last_line, content))
}

pub proof fn only_covered_comments_are_edited(
  parser: Parser,
  comments: [Comment],
  content: [Line],
  today: Date,
  findings: [Finding],
  rules_run: [Text]?,
  lines: [Line],
  scopes: Scopes,
  edits: [Edit],
) {
  require identical(scopes, parser.parse(comments, content, today))
  require identical(edits, scopes.cleanup(findings, rules_run, lines))
  claim every entry in edits {
    comments.get(entry.comment) is some(comment)
      and any line in lines { covers(line, comment, parser, content, today) }
  }
}

pub proof fn covering_every_comment_is_like_no_list(
  parser: Parser,
  comments: [Comment],
  content: [Line],
  today: Date,
  findings: [Finding],
  rules_run: [Text]?,
  lines: [Line],
  scopes: Scopes,
) {
  require identical(scopes, parser.parse(comments, content, today))
  require every comment in comments {
    any line in lines { covers(line, comment, parser, content, today) }
  }

  claim scopes.cleanup(findings, rules_run, lines) == scopes.cleanup(findings, rules_run)

  prove every index, directive in scopes.directives {
    is_covered(directive, scopes.steps[index], lines)
  } by {
    prove comments.get(directive.comment) is some(comment)
      and any line in lines { covers(line, comment, parser, content, today) }
  }

  prove scopes.starting_plan(lines) == scopes.starting_plan(none)
}
