// Proves that a cleanup never edits a comment that may hold prose, in terms of the comments that a
// tool passes in.
import time { Date }
import ../directives { Comment }
import ../findings { Finding }
import ../scopes { Edit, Parser, Scopes }
import ../syntax { has_break_in_reason, read_comment }
import ../timeline { Line }

spec fn is_bare_verb(comment: Comment, parser: Parser) -> Bool {
  parser.prefix.is_empty()
    and read_comment(comment.text, parser.prefix, parser.catalog) is some(:understood(instruction))
    and instruction.verb is :disable | :enable | :save | :restore
    and instruction.names.is_empty()
}

// That `has_break_in_reason` reads a text rightly is tested, in prose.tests.
pub proof fn possible_prose_is_never_edited(
  parser: Parser,
  comments: [Comment],
  content: [Line],
  today: Date,
  findings: [Finding],
  rules_run: [Text]?,
  lines: [Line]?,
  scopes: Scopes,
  edits: [Edit],
) {
  require identical(scopes, parser.parse(comments, content, today))
  require identical(edits, scopes.cleanup(findings, rules_run, lines))
  claim every entry in edits {
    comments.get(entry.comment) is some(comment)
      and not has_break_in_reason(comment.text, parser.prefix)
      and not is_bare_verb(comment, parser)
  }
}
