// A tool's parser, which finds the scopes in a file's comments.
part of scopes

// Make one for a tool, and use it on each file.
pub type Parser { internal readonly prefix: Text, internal readonly catalog: Catalog }

// The prefix is what each directive begins with, such as "lint:", and may be empty.
pub fn Parser.new(prefix: Str, rules: [Text], groups: [Group] = []) -> Parser fails SetupError {
  claim succeeds == is_valid_setup(rules, groups)
  claim if succeeds { result.catalog.is_of(rules, groups) }

  Parser { prefix: unicode.trim(prefix), catalog: Catalog.new(rules, groups) }
}

// The comments and the lines that hold content may be in any order.
pub fn Parser.parse(self, comments: [Comment], content_lines: [Line], today: Date) -> Scopes {
  claim result.today == today
  claim identical(result.rules, @catalog.all_rules)
  claim are_read_from(result.directives, comments, @prefix, @catalog)
  claim are_in_order(result.directives)
  claim result.prefix == @prefix
  claim every index, directive in result.directives {
    result.texts[index] == comments[directive.comment].text
  }

  claim identical(result.directives, find_directives(comments, @prefix, @catalog))
  claim every index, directive in result.directives {
    is_step_for(result.steps[index], directive, @catalog, content_lines, today)
  }

  directives = find_directives(comments, @prefix, @catalog)
  content = content_lines.sorted()
  steps = directives.map(directive => step_for(directive, @catalog, content, today))
  texts = directives.map(directive => comments[directive.comment].text)
  Scopes { directives, steps, texts, prefix: @prefix, rules: @catalog.all_rules, today }
}
