// What a tool's rules found in a file.
import ./timeline { Position }

// Something that one of the tool's rules found.
pub data Finding { rule: Text, position: Position }

internal fn indexes_by_rule(findings: [Finding]) -> Map<Text, List<Size>> {
  claim every rule, indexes in result {
    every index in indexes { index < findings.size and findings[index].rule == rule }
  }

  claim every index, finding in findings {
    result.get(finding.rule) is some(indexes) and indexes.has(index)
  }

  var indexes = Map<Text, List<Size>>()
  for index, finding in findings { indexes.get_or_insert(finding.rule, []).push(index) }
  indexes
}
