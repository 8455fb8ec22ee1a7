// Says which layouts' rows can be stacked in one table, and what has to be settled first.
import ./chains { Chains }
import ./layouts { Layout }
import ./lineages { Lineages }
import ./renames { Rename }
import ./rules
import ./warnings { Warning }

// The rows of `layouts` can be stacked on `columns`, which are given by their newest keys.
// `is_whole` says that this leaves out no column. `warnings` have to be settled first, and so do
// the possible renames at the positions in `to_confirm`.
pub data Combination {
  layouts: List<Int>,
  columns: List<Text>,
  is_whole: Bool,
  warnings: List<Int>,
  to_confirm: List<Int> = [],
}

// Within each family, this gives the sets of layouts that differ only in names and order, and then
// the whole family on the columns that it shares. A single file is no combination.
pub fn find(
  all_layouts: [Layout],
  families: [List<Int>],
  accepted: [Rename],
  lineages: Lineages,
  unit_warnings: [Warning],
) -> List<Combination> {
  claim every set in result { rules.stacks_like_on_like(set, all_layouts, lineages) }
  claim every set in result {
    rules.names_its_warnings(set, all_layouts, lineages, unit_warnings)
  }

  links = Chains(accepted)
  var found = List<Combination>()
  for family in families {
    var alike = Map<List<Int>, List<Int>>()
    for at in family {
      alike.get_or_insert(all_layouts[at].keys().map(key => lineages.id(key)).sorted(), []).push(at)
    }

    var sets = alike.values()
    if sets.size > 1 { sets.push(family) }
    for members in sets {
      set = combine(members, all_layouts, lineages, unit_warnings) else continue
      needed = renames_for(set, all_layouts, lineages, links)
      found.push(Combination {
        ..set,
        to_confirm: needed.filter(at => not accepted[at].is_likely()),
      })
    }
  }

  found
}

fn combine(
  members: [Int],
  all_layouts: [Layout],
  lineages: Lineages,
  unit_warnings: [Warning],
) -> Combination? {
  claim if result is some(set) { rules.stacks_like_on_like(set, all_layouts, lineages) }
  claim if result is some(set) {
    rules.names_its_warnings(set, all_layouts, lineages, unit_warnings)
  }

  files = Set.of(members.flat_map(at => all_layouts[at].files))
  headers = members.map(at => all_layouts[at].keys())
  columns = shared_columns(headers, lineages)
  if files.size < 2 or columns.is_empty() { return none }

  ids = ids_of(columns, lineages)
  Combination {
    layouts: members,
    columns,
    is_whole: headers.all(keys => keys.all(key => ids.has(lineages.id(key)))),
    warnings: conflicts(unit_warnings, files, columns, lineages),
  }
}

// Returns the positions of the renames that link the stacked headings, in order.
fn renames_for(
  set: Combination,
  all_layouts: [Layout],
  lineages: Lineages,
  links: Chains,
) -> List<Int> {
  var names = Map<Int, Set<Text>>()
  for at in set.layouts {
    for column in all_layouts[at].columns {
      _ = names.get_or_insert(lineages.id(column.key), Set()).add(column.key)
    }
  }

  set.columns.flat_map(key => links.between(key, names[lineages.id(key)])).sorted()
}

fn ids_of(keys: [Text], lineages: Lineages) -> Set<Int> {
  claim every key in keys { lineages.ids.get(key) is some(id) and result.has(id) }
  claim every id in result {
    any key in keys { lineages.ids.get(key) == id }
  }

  Set.of(keys.map(key => lineages.id(key)))
}

// Returns the last header's keys for the columns that they all have.
fn shared_columns(headers: [List<Text>], lineages: Lineages) -> List<Text> {
  claim every keys in headers { rules.has_each_of(keys, result, lineages) }

  var shared_keys = headers[headers.size - 1]
  for at, keys in headers {
    invariant every done in 0..at { rules.has_each_of(headers[done], shared_keys, lineages) }

    ids = ids_of(keys, lineages)
    shared_keys.retain(key => ids.has(lineages.id(key)))
  }

  shared_keys
}

// Returns the warnings that are about one of these columns, and that have these files on two sides.
fn conflicts(
  unit_warnings: [Warning],
  files: Set<Int>,
  columns: [Text],
  lineages: Lineages,
) -> List<Int> {
  claim every at, warning in unit_warnings {
    if rules.is_about(warning, columns, lineages) and rules.divides(warning, files.keys()) {
      result.has(at)
    }
  }

  ids = ids_of(columns, lineages)
  List.filled_by(unit_warnings.size, at => at).filter(at => {
    warning = unit_warnings[at]
    warning.keys.any(key => ids.has(lineages.id(key))) and divides(warning, files)
  })
}

// A warning about one station doesn't say which side the other stations' files are on.
fn divides(warning: Warning, files: Set<Int>) -> Bool {
  claim result == rules.divides(warning, files.keys())

  first =
    warning.sides.find_where(side => side.files.any(file => files.has(file))) else return false
  last = warning.sides.find_last_where(side => side.files.any(file => files.has(file)))
  last != first
    or (warning.station is not none and not Set.of(warning.sides[first].files).has_all(files))
}
