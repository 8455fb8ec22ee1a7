// Groups files by their columns, and says who used each group and when.
import ./dates { Period }
import ./rules
import ./samples
import ./tables { Column, File, Table }

// The files that have these columns in this order, by their positions in the survey's list.
pub data Group { keys: List<Text>, files: List<Int> }

// Takes each file's columns, or none if it isn't a table. Groups come in the order of their first
// files.
pub fn group(files: [List<Text>?]) -> List<Group> {
  // Every table is in a group with its columns.
  claim every at, file in files {
    if file is some(keys) {
      any group in result { group.keys == keys and group.files.has(at) }
    }
  }

  // A group holds nothing else, and no file twice.
  claim every group in result { holds_only(group.files, group.keys, files) }

  // No two groups have the same columns, so no file is in two.
  claim every i in 0..result.size {
    every j in 0..i { result[i].keys != result[j].keys }
  }

  var members = Map<List<Text>, List<Int>>()
  for at, file in files {
    invariant every done in 0..at {
      if files[done] is some(keys) { members.has(keys) and members[keys].has(done) }
    }

    invariant every keys, positions in members {
      holds_only(positions, keys, files) and every position in positions { position < at }
    }

    if file is some(keys) { members.get_or_insert(keys, []).push(at) }
  }

  members.map((keys, positions) => Group { keys, files: positions })
}

spec fn holds_only(positions: [Int], keys: [Text], files: [List<Text>?]) -> Bool {
  positions.size > 0
    and (every at in positions {
      0 <= at < files.size and files[at] is some(own) and own == keys
    })
    and every i in 1..positions.size { positions[i - 1] < positions[i] }
}

// One station's part in some files. `station` is none for the files whose station isn't known.
pub data Use { station: Text?, files: Int, period: Period? }

// A group, with all its files' evidence pooled. Headings are spelled as in its first file.
pub data Layout { columns: List<Column>, files: List<Int>, usage: List<Use>, period: Period? }

pub fn Layout.keys(self) -> List<Text> { @columns.map(column => column.key) }

pub fn Layout.heading(self, key: Str) -> Str {
  @columns.first_where(column => column.key == key)?.shown()
    else panic("the layout has no such column")
}

pub fn Layout.shares_a_station(self, other: Layout) -> Bool {
  @usage.any(use => other.usage.any(others => others.station == use.station))
}

pub fn label(layout: Int) -> Text { "L{layout + 1}" }

pub fn of(files: [File]) -> List<Layout> {
  claim rules.has_every_table(result, files)
  claim every layout in result { rules.has_only_its_own(layout, files) }
  claim rules.are_all_different(result)

  groups = group(files.map(file => file.table()?.keys()))
  groups.map(each_group => summarize(each_group, files))
}

fn summarize(group: Group, files: [File]) -> Layout {
  proved require rules.all_have_keys(group.files, group.keys, files)
  claim result.files == group.files and tables.keys_of(result.columns) == group.keys

  columns = List.filled_by(group.keys.size, at => {
    pool(group.files.map(file => table_at(files, file).columns[at]))
  })

  usage = usage_of(group.files, files)
  period = dates.cover(usage.filter_map(use => use.period))
  Layout { columns, files: group.files, usage, period }
}

pub fn table_at(files: [File], at: Int) -> read Table {
  files[at].table() else panic("only tables are put in layouts")
}

// The pool has a unit only if all the files agree on it.
fn pool(columns: [Column]) -> Column {
  var pooled = Column { ..columns[0], sample: samples.pool(columns.map(column => column.sample)) }
  id = pooled.unit()?.id
  if columns.any(column => column.unit()?.id != id) {
    pooled.name.unit = none
    pooled.unit_below = none
    pooled.given_unit = none
  }

  pooled
}

// Returns the stations of the files at these positions, by name, with the unknown one last.
pub fn usage_of(positions: [Int], files: [File]) -> List<Use> {
  var by_station = Map<Text?, Use>()
  for at in positions {
    table = table_at(files, at)
    var stations: List<Text?> = table.stations.map(station => some(station))
    if stations.is_empty() { stations.push(none) }
    for station in stations {
      edit use = by_station.get_or_insert(station, Use { station, files: 0, period: none })
      use.files += 1
      use.period = dates.cover([use.period, table.period].filter_map(period => period))
    }
  }

  by_station.values().sorted_by(use => (use.station is none, use.station else ""))
}
