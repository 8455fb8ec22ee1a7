// Says which layouts' rows can be stacked in one table, and what has to be converted first.
import ./layouts { Layout }
import ./lineages { Lineages }
import ./warnings { Warning }

// The rows of `layouts` can be stacked on `columns`, which are given by their newest keys.
// `is_whole` says that this leaves out no column. `warnings` have to be settled first.
pub data Combination {
  layouts: List<Int>,
  columns: List<Text>,
  is_whole: Bool,
  warnings: List<Int>,
}

// Within each family, this gives the sets of layouts that differ only in names and order, and then
// the whole family on the columns that it shares. A single file is no combination.
pub fn find(
  all_layouts: [Layout],
  families: [List<Int>],
  lineages: Lineages,
  unit_warnings: [Warning],
) -> List<Combination> {
  var found = List<Combination>()
  for family in families {
    var alike = Map<List<Int>, List<Int>>()
    for at in family {
      alike.get_or_insert(all_layouts[at].keys().map(key => lineages.id(key)).sorted(), []).push(at)
    }

    var sets = alike.values()
    if sets.size > 1 { sets.push(family) }
    for members in sets {
      files = Set.of(members.flat_map(at => all_layouts[at].files))
      columns = shared_columns(members.map(at => all_layouts[at].keys()), lineages)
      if files.size < 2 or columns.is_empty() { continue }

      ids = Set.of(columns.map(key => lineages.id(key)))
      found.push(Combination {
        layouts: members,
        columns,
        is_whole: members.all(at => all_layouts[at].columns.size == columns.size),
        warnings: conflicts(unit_warnings, files, ids, lineages),
      })
    }
  }

  found
}

fn shared_columns(headers: [List<Text>], lineages: Lineages) -> List<Text> {
  var counts = Map<Int, Int>()
  for keys in headers {
    for key in keys { counts.increment(lineages.id(key)) }
  }

  headers[headers.size - 1].filter(key => counts[lineages.id(key)] == headers.size)
}

// Returns the warnings that are about one of these columns, and that have these files on two sides.
fn conflicts(
  unit_warnings: [Warning],
  files: Set<Int>,
  ids: Set<Int>,
  lineages: Lineages,
) -> List<Int> {
  List.filled_by(unit_warnings.size, at => at).filter(at => {
    warning = unit_warnings[at]
    warning.keys.any(key => ids.has(lineages.id(key))) and divides(warning, files)
  })
}

// A warning about one station doesn't say which side the other stations' files are on.
fn divides(warning: Warning, files: Set<Int>) -> Bool {
  sides = warning.scales
    .map(scale => scale.files.count(file => files.has(file)))
    .filter(count => count > 0)
  sides.size >= 2 or (warning.station is not none and sides.size == 1 and sides[0] < files.size)
}
