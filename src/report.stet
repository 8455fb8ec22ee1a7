// Writes a survey for people to read.
import printf
import ./dates { Period }
import ./family { Descent }
import ./layouts { Layout, Use }
import ./renames { Rename }
import ./survey { Survey }
import ./warnings { Warning }
import ./warnings/sides { Side }

// Names and headings come from other people's files, so every line is made safe for a terminal.
fn add_line(edit out: Text, line: Str) { out.add("{printf.replace_control_chars(line)}\n") }

fn add_title(edit out: Text, title: Str) { out.add("\n{title}\n{"=".repeat(title.size)}\n") }

// With `lists_files`, each layout and each side of a warning is followed by its files.
pub fn render(found: Survey, lists_files: Bool) -> Text {
  var out = ""
  assigned = found.layouts.sum(layout => layout.files.size)
  add_line(
    edit out,
    "{count_files(found.files.size)}: {assigned.with_commas()} in {found.layouts.size.with_noun("layout", "layouts")}, {(found.files.size - assigned).with_commas()} unassigned",
  )

  add_tree(edit out, found)
  add_layouts(edit out, found, lists_files)
  add_renames(edit out, found)
  add_warnings(edit out, found, lists_files)
  add_combinations(edit out, found)
  add_unassigned(edit out, found)
  add_unused(edit out, found)
  out
}

fn add_tree(edit out: Text, found: Survey) {
  if not found.layouts.is_empty() { add_title(edit out, "Family tree") }
  var children = List.filled(found.layouts.size, List<Int>())
  for at, descent in found.descents {
    if descent is some(known) { children[known.parent].push(at) }
  }

  for number, members in family.families(found.descents) {
    if number > 0 { out.add("\n") }

    // Each entry has a layout, the start of its line and the start of its children's lines. A line
    // of descent can be thousands long, so this doesn't recurse.
    var pending: List<(Int, Text, Text)> = [(members[0], "", "")]
    while pending.pop() is some((at, branch, indent)) {
      layout = found.layouts[at]
      changes = if found.descents[at] is some(descent) {
        describe_descent(descent, found.layouts[descent.parent], layout)
      } else {
        header_of(layout)
      }

      add_line(
        edit out,
        "{branch}{layouts.label(at)} ({describe_period(layout.period)})  {changes}",
      )
      for child in reverse children[at] {
        is_last = child == children[at].last()
        pending.push(
          if is_last {
            (child, "{indent}└─ ", "{indent}   ")
          } else {
            (child, "{indent}├─ ", "{indent}│  ")
          }
        )
      }
    }
  }
}

fn header_of(layout: Layout) -> Text { layout.columns.map(column => column.shown()).join(" | ") }

fn list_headings(keys: [Text], layout: Layout) -> Text {
  keys.map(key => layout.heading(key)).join(", ")
}

fn describe_descent(descent: Descent, parent: Layout, child: Layout) -> Text {
  var changes = List<Text>()
  if not descent.added.is_empty() { changes.push("added {list_headings(descent.added, child)}") }
  if not descent.removed.is_empty() {
    changes.push("removed {list_headings(descent.removed, parent)}")
  }

  for (from, to) in descent.renamed {
    changes.push("renamed {parent.heading(from)} → {child.heading(to)}")
  }

  if descent.is_reordered { changes.push("reordered") }
  changes.join("; ")
}

fn add_layouts(edit out: Text, found: Survey, lists_files: Bool) {
  if found.layouts.is_empty() { return }
  add_title(edit out, "Layouts")
  for at, layout in found.layouts {
    add_line(edit out, "{layouts.label(at)}  {header_of(layout)}")
    for use in layout.usage { add_line(edit out, "    {describe_use(use)}") }
    if lists_files { add_paths(edit out, found, layout.files) }
  }
}

fn add_paths(edit out: Text, found: Survey, files: [Int]) {
  for file in files { add_line(edit out, "      - {found.files[file].path}") }
}

fn add_renames(edit out: Text, found: Survey) {
  if not found.renames.is_empty() { add_title(edit out, "Apparent renames") }
  for rename in found.renames {
    (confidence, grounds) = if rename.decided_on is some(line) {
      ("confirmed", "decided on line {line}")
    } else {
      clues = rename.clues.map(clue => clue.description).join(", ")
      (if rename.is_likely() { "likely" } else { "possible" }, clues)
    }

    between = "{layouts.label(rename.earlier)} to {layouts.label(rename.later)}"
    add_line(edit out, "{describe_rename(rename, found)} ({confidence}, {between})")
    add_line(edit out, "    {grounds}")
  }
}

fn describe_rename(rename: Rename, found: Survey) -> Text {
  from = found.layouts[rename.earlier].heading(rename.from)
  to = found.layouts[rename.later].heading(rename.to)
  "{from} → {to}"
}

fn add_warnings(edit out: Text, found: Survey, lists_files: Bool) {
  if not found.warnings.is_empty() { add_title(edit out, "Unit warnings") }
  for at, warning in found.warnings {
    names = subject_of(warning, found)
    place = if warning.station is some(station) { " at {station}" } else { "" }
    add_line(edit out, "{warnings.label(at)}  {names} seems to have changed units{place}")
    for side in warning.sides {
      add_line(edit out, "    {describe_side(side)}")
      for use in layouts.usage_of(side.files, found.files) {
        add_line(edit out, "        {describe_use(use)}")
      }

      if lists_files { add_paths(edit out, found, side.files) }
    }
  }
}

fn subject_of(warning: Warning, found: Survey) -> Text {
  warning.keys.map(key => found.heading(key)).join(" / ")
}

fn describe_side(side: Side) -> Text {
  var facts = List<Text>()
  if side.unit is some(unit) { facts.push("labeled {unit.shown}") }
  if side.spread is some(spread) { facts.push("values near {rounded(spread.middle)}") }
  if side.jump is some(jump) {
    if jump.guess?.0.quantity != :temperature { facts.push(describe_ratio(jump.ratio)) }
    if jump.guess is some((from, to)) {
      facts.push("as if in {to.symbol} rather than {from.symbol}")
    }
  }

  facts.join(", ")
}

fn describe_ratio(ratio: F64) -> Text {
  if ratio.abs() >= 1.0 {
    "{rounded(ratio)} times larger"
  } else {
    "{rounded(1.0 / ratio)} times smaller"
  }
}

// Keeps three significant digits.
fn rounded(number: F64) -> Text {
  "{printf.format_double(number, 'e', 2).to_float() else number}"
}

fn add_combinations(edit out: Text, found: Survey) {
  if not found.combinations.is_empty() { add_title(edit out, "Combining") }
  for set in found.combinations {
    members = set.layouts.map(at => layouts.label(at)).join(" + ")
    files = count_files(set.layouts.sum(at => found.layouts[at].files.size))
    newest = found.layouts[set.layouts[set.layouts.size - 1]]
    columns = if set.is_whole { "all columns" } else { list_headings(set.columns, newest) }
    add_line(edit out, "{members} ({files}): can be stacked on {columns}")
    for at in set.to_confirm {
      add_line(edit out, "    but first confirm {describe_rename(found.renames[at], found)}")
    }

    for at in set.warnings {
      subject = subject_of(found.warnings[at], found)
      add_line(edit out, "    but first settle the units of {subject} ({warnings.label(at)})")
    }
  }
}

fn add_unassigned(edit out: Text, found: Survey) {
  lines = found.files.filter_map(file => {
    :unassigned(reason) = file.contents else return none
    "{file.path}: {reason.message()}"
  })

  if not lines.is_empty() { add_title(edit out, "Unassigned") }
  for line in lines { add_line(edit out, line) }
}

fn add_unused(edit out: Text, found: Survey) {
  if not found.unused.is_empty() { add_title(edit out, "Unused decisions") }
  for decision in found.unused { add_line(edit out, "line {decision.line}: {decision.text}") }
}

fn describe_use(use: Use) -> Text {
  "{use.station else "unknown station"}: {count_files(use.files)}, {describe_period(use.period)}"
}

fn describe_period(period: Period?) -> Text { period?.text() else "undated" }
fn count_files(count: Int) -> Text { count.with_noun("file", "files") }
