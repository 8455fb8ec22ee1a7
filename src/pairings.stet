// Obeys the decisions that are about two headings.
import ./decisions { Decision, Problem, Refusal }
import ./layouts { Layout }
import ./lineages { Lineages }
import ./renames { Rename }
import ./rules
import ./tables { File }

// Such a decision is used if both of its headings are `in_use`, as some layouts' keys.
pub fn lines_used(decided: [Decision], in_use: Map<Text, Text>) -> List<Int> {
  decided.filter_map(decision => {
    match decision.ruling {
      :same(a, b) | :different(a, b) if in_use.has(a) and in_use.has(b) => decision.line
      else => none
    }
  })
}

// Returns a header for each pair that's decided to be different, as if a table had just those two.
pub fn kept_apart(decided: [Decision], in_use: Map<Text, Text>) -> List<Set<Text>> {
  claim has_every_pair(result, decided, in_use)
  claim every keys in result {
    every key in keys { in_use.has(key) }
  }

  decided.filter_map(decision => {
    :different(a, b) = decision.ruling else return none
    if in_use.has(a) and in_use.has(b) { Set.of([a, b]) } else { none }
  })
}

pub spec fn has_every_pair(
  headers: [Set<Text>],
  decided: [Decision],
  in_use: Map<Text, Text>,
) -> Bool {
  every decision in decided {
    if decision.ruling is :different(a, b) and in_use.has(a) and in_use.has(b) {
      any keys in headers { keys.has(a) and keys.has(b) }
    }
  }
}

// Joins the headings that are decided to be the same, and returns a rename for each such line.
// Fails with the Refusal of the first that `lineages` won't allow.
pub fn confirm(
  decided: [Decision],
  files: [File],
  all_layouts: [Layout],
  edit lineages: Lineages,
) -> List<Rename> {
  proved require rules.are_joined_only_by([], lineages)
  claim identical(lineages.headers, old lineages.headers)
  claim if succeeds { rules.are_joined_only_by(result, lineages) }
  claim if succeeds {
    every rename in result { lineages.is_rename(rename.from, rename.to) }
  }

  claim if succeeds {
    every decision in decided { rules.obeys_same(decision, all_layouts, lineages) }
  }

  first_layout = first_layouts(all_layouts)
  var confirmed = List<Rename>()
  for at, decision in decided {
    invariant every done in 0..at { rules.obeys_same(decided[done], all_layouts, lineages) }

    :same(a, b) = decision.ruling else continue
    if not first_layout.has(a) or not first_layout.has(b) { continue }
    if not lineages.join(a, b) {
      fail Refusal { line: decision.line, problem: reason_apart(a, b, decided, files, lineages) }
    }

    (from, to) = if first_layout[a] < first_layout[b] { (a, b) } else { (b, a) }
    confirmed.push(Rename {
      from,
      to,
      earlier: first_layout[from],
      later: first_layout[to],
      decided_on: decision.line,
    })
  }

  confirmed
}

fn first_layouts(all_layouts: [Layout]) -> Map<Text, Int> {
  claim every layout in all_layouts {
    every column in layout.columns { result.has(column.key) }
  }

  var first = Map<Text, Int>()
  for at, layout in all_layouts {
    for column in layout.columns { _ = first.get_or_insert(column.key, at) }
  }

  first
}

// Returns the table or the line that has both of two columns, under any of their headings.
fn reason_apart(a: Str, b: Str, decided: [Decision], files: [File], lineages: Lineages) -> Problem {
  ids = [lineages.id(a), lineages.id(b)]
  for file in files {
    if file.headers.any(keys => has_each(keys, ids, lineages)) { return :side_by_side(file.path) }
  }

  for decision in decided {
    if decision.ruling is :different(x, y) and has_each([x, y], ids, lineages) {
      return :kept_apart(decision.line)
    }
  }

  panic("every header is from a file or a different line")
}

fn has_each(keys: [Text], ids: [Int], lineages: Lineages) -> Bool {
  ids.all(id => keys.any(key => lineages.ids.get(key) == id))
}
