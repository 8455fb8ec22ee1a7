// Writes a survey as JSON, for the scripts that go on to combine the tables.
import json { Json }
import ./dates { Period }
import ./layouts { Use }
import ./survey { Survey }
import ./tables { File }
import ./warnings

// Layouts and warnings are named by their labels, files by their paths and columns by their keys.
data Document is Json {
  files: List<FileEntry>,
  layouts: List<LayoutEntry>,
  renames: List<RenameEntry>,
  warnings: List<WarningEntry>,
  combinations: List<CombinationEntry>,
  unused: List<Int>?,
}

// A file has either a reason, or a layout and what's needed to read it.
data FileEntry {
  path: Text,
  reason: Text? = none,
  layout: Text? = none,
  delimiter: Text? = none,
  header_line: Int? = none,
  stations: List<Text>? = none,
  period: Period? = none,
}

data LayoutEntry {
  label: Text,
  columns: List<ColumnEntry>,
  usage: List<Use>,
  descent: DescentEntry?,
}

data ColumnEntry { key: Text, heading: Text, kind: Text, unit: Text? }

data DescentEntry {
  parent: Text,
  added: List<Text>,
  removed: List<Text>,
  renamed: List<(Text, Text)>,
  reordered: Bool,
}

data RenameEntry {
  from: Text,
  to: Text,
  earlier: Text,
  later: Text,
  likely: Bool,
  evidence: List<Text>,
}

// Scripts know a warning's sides as its scales.
data WarningEntry { label: Text, columns: List<Text>, station: Text?, scales: List<SideEntry> }
data SideEntry { unit: Text?, typical: F64?, conversion: (Text, Text)?, files: List<Text> }

data CombinationEntry {
  layouts: List<Text>,
  columns: List<Text>,
  whole: Bool,
  warnings: List<Text>,
  confirm: List<(Text, Text)>?,
}

pub fn render(found: Survey) -> Text {
  document = Document {
    files: file_entries(found),
    layouts: List.filled_by(found.layouts.size, at => layout_entry(found, at)),
    renames: found.renames.map(rename => RenameEntry {
      from: rename.from,
      to: rename.to,
      earlier: layouts.label(rename.earlier),
      later: layouts.label(rename.later),
      likely: rename.is_likely(),
      evidence: if rename.decided_on is none {
        rename.clues.map(clue => "{clue.name}")
      } else {
        ["decided"]
      },
    }),
    warnings: List.filled_by(found.warnings.size, at => warning_entry(found, at)),
    combinations: found.combinations.map(set => CombinationEntry {
      layouts: set.layouts.map(at => layouts.label(at)),
      columns: set.columns,
      whole: set.is_whole,
      warnings: set.warnings.map(at => warnings.label(at)),
      confirm: unless_empty(
        set.to_confirm.map(at => (copy found.renames[at].from, copy found.renames[at].to))
      ),
    }),
    unused: unless_empty(found.unused.map(decision => decision.line)),
  }

  "{json.encode(document)}\n"
}

fn unless_empty<T>(take items: List<T>) -> List<T>? {
  if items.is_empty() { none } else { items }
}

fn file_entries(found: Survey) -> List<FileEntry> {
  var entries = found.files.map(file => file_entry(file))
  for at, layout in found.layouts {
    for file in layout.files { entries[file].layout = layouts.label(at) }
  }

  entries
}

fn file_entry(file: File) -> FileEntry {
  match file.contents {
    :unassigned(reason) => FileEntry { path: file.path, reason: reason.message() }
    :table(table) => FileEntry {
      path: file.path,
      delimiter: table.delimiter.label,
      header_line: table.header_line,
      stations: table.stations,
      period: table.period,
    }
  }
}

fn layout_entry(found: Survey, at: Int) -> LayoutEntry {
  layout = found.layouts[at]
  LayoutEntry {
    label: layouts.label(at),
    columns: layout.columns.map(column => ColumnEntry {
      key: column.key,
      heading: column.heading,
      kind: column.sample.kind.name,
      unit: column.unit()?.shown,
    }),
    usage: layout.usage,
    descent: found.descents[at].map(descent => DescentEntry {
      parent: layouts.label(descent.parent),
      added: descent.added,
      removed: descent.removed,
      renamed: descent.renamed,
      reordered: descent.is_reordered,
    }),
  }
}

fn warning_entry(found: Survey, at: Int) -> WarningEntry {
  warning = found.warnings[at]
  WarningEntry {
    label: warnings.label(at),
    columns: warning.keys,
    station: warning.station,
    scales: warning.sides.map(side => SideEntry {
      unit: side.unit?.shown,
      typical: side.spread?.middle,
      conversion: side.jump?.guess.map(((from, to)) => ("{from.symbol}", "{to.symbol}")),
      files: side.files.map(file => found.files[file].path),
    }),
  }
}
