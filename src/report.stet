// Writes a survey for people to read.
import printf
import ./dates { Period }
import ./layouts { Use }
import ./survey { Survey }
import ./tables

// Names and headings come from other people's files, so every line is made safe for a terminal.
fn add_line(edit out: Text, line: Str) { out.add("{printf.replace_control_chars(line)}\n") }

fn add_title(edit out: Text, title: Str) { out.add("\n{title}\n{"=".repeat(title.size)}\n") }

// With `lists_files`, each layout is followed by its files.
pub fn render(found: Survey, lists_files: Bool) -> Text {
  var out = ""
  assigned = found.layouts.sum(layout => layout.files.size)
  add_line(
    edit out,
    "{count_files(found.files.size)}: {assigned.with_commas()} in {found.layouts.size.with_noun("layout", "layouts")}, {(found.files.size - assigned).with_commas()} unassigned",
  )

  add_layouts(edit out, found, lists_files)
  add_unassigned(edit out, found)
  out
}

fn add_layouts(edit out: Text, found: Survey, lists_files: Bool) {
  if found.layouts.is_empty() { return }
  add_title(edit out, "Layouts")
  for at, layout in found.layouts {
    add_line(
      edit out,
      "{layouts.label(at)}  {layout.columns.map(column => shown(column)).join(" | ")}",
    )
    for use in layout.usage { add_line(edit out, "    {describe_use(use)}") }
    if lists_files {
      for file in layout.files { add_line(edit out, "      - {found.files[file].path}") }
    }
  }
}

fn add_unassigned(edit out: Text, found: Survey) {
  lines = found.files.filter_map(file => {
    :unassigned(reason) = file.contents else return none
    "{file.path}: {reason.message()}"
  })

  if not lines.is_empty() { add_title(edit out, "Unassigned") }
  for line in lines { add_line(edit out, line) }
}

// A heading that's blank or repeated is shown by its key, which tells it from the others.
fn shown(column: tables.Column) -> Str {
  if column.key.ends_with(")") { column.key } else { column.heading }
}

fn describe_use(use: Use) -> Text {
  "{use.station else "unknown station"}: {count_files(use.files)}, {describe_period(use.period)}"
}

fn describe_period(period: Period?) -> Text { period?.text() else "undated" }
fn count_files(count: Int) -> Text { count.with_noun("file", "files") }
