// Obeys the decisions that are about two headings.
import ./decisions { Decision }

// Such a decision is used if both of its headings are `in_use`, as some layouts' keys.
pub fn lines_used(decided: [Decision], in_use: Map<Text, Text>) -> List<Int> {
  decided.filter_map(decision => {
    :different(a, b) = decision.ruling else return none
    if in_use.has(a) and in_use.has(b) { decision.line } else { none }
  })
}

// Returns a header for each pair that's decided to be different, as if a table had just those two.
pub fn kept_apart(decided: [Decision], in_use: Map<Text, Text>) -> List<Set<Text>> {
  decided.filter_map(decision => {
    :different(a, b) = decision.ruling else return none
    if in_use.has(a) and in_use.has(b) { Set.of([a, b]) } else { none }
  })
}
