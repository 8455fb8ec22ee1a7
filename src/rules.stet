// The rules of NOTES.md, as the claims of survey.of and of its parts state them. None of this runs.
import ./combining { Combination }
import ./decisions { Decision }
import ./headings/roles
import ./layouts { Layout }
import ./lineages { Lineages }
import ./renames { Rename }
import ./stated { Identity, Stated }
import ./survey { Survey }
import ./tables { Column, File, Gist }
import ./warnings { Warning }
import ./warnings/sides { Side }

// Rules 1 and 2. A file that isn't a table has a reason, by its type.

pub spec fn has_every_table(all_layouts: [Layout], files: [File]) -> Bool {
  every at, file in files {
    if file.contents is :table(_) {
      any layout in all_layouts { layout.files.has(at) }
    }
  }
}

// A layout has a file or more, and no file twice. Each is a table with its columns, in its order.
pub spec fn has_only_its_own(layout: Layout, files: [File]) -> Bool {
  all_have_keys(layout.files, tables.keys_of(layout.columns), files)
    and every i in 1..layout.files.size { layout.files[i - 1] < layout.files[i] }
}

pub spec fn all_have_keys(positions: [Int], keys: [Text], files: [File]) -> Bool {
  positions.size > 0 and every at in positions {
    0 <= at < files.size
      and files[at].contents is :table(table)
      and tables.keys_of(table.columns) == keys
  }
}

// With the rule above, this says that no file is in two layouts.
pub spec fn are_all_different(all_layouts: [Layout]) -> Bool {
  every i in 0..all_layouts.size {
    every j in 0..i {
      tables.keys_of(all_layouts[i].columns) != tables.keys_of(all_layouts[j].columns)
    }
  }
}

// Rule 3.

pub spec fn never_together(a: Text, b: Text, files: [File]) -> Bool {
  every file in files {
    (every header in file.headers { not (header.has(a) and header.has(b)) })
      and if file.contents is :table(table) {
        not (tables.keys_of(table.columns).has(a) and tables.keys_of(table.columns).has(b))
      }
  }
}

// Whether the list of renames or the family tree says that `from` became `to`.
pub spec fn shows_rename(found: Survey, from: Text, to: Text) -> Bool {
  (any rename in found.renames { rename.from == from and rename.to == to })
    or any descent in found.descents {
      descent is some(changes) and changes.renamed.has((from, to))
    }
}

// Each step is a rename, in either direction.
pub spec fn is_chain(names: [Text], found: Survey) -> Bool {
  every i in 1..names.size {
    shows_rename(found, names[i - 1], names[i]) or shows_rename(found, names[i], names[i - 1])
  }
}

// Headings are one column only if a chain of these renames links them. In other words, if no rename
// leads out of some names, then they include all of their columns' other names.
pub spec fn are_joined_only_by(accepted: [Rename], lineages: Lineages) -> Bool {
  every names: List<Text> {
    if every rename in accepted { names.has(rename.from) == names.has(rename.to) } {
      lineages.has_whole_columns(names)
    }
  }
}

// Each layout has each column that's stacked, under one of its names. If the advice is to stack all
// columns, it has no others.
pub spec fn stacks_like_on_like(
  set: Combination,
  all_layouts: [Layout],
  lineages: Lineages,
) -> Bool {
  every at in set.layouts {
    0 <= at < all_layouts.size
      and has_each_of(tables.keys_of(all_layouts[at].columns), set.columns, lineages)
      and if set.is_whole {
        has_each_of(set.columns, tables.keys_of(all_layouts[at].columns), lineages)
      }
  }
}

pub spec fn has_each_of(keys: [Text], wanted: [Text], lineages: Lineages) -> Bool {
  every key in wanted {
    any own in keys { lineages.are_one(own, key) }
  }
}

// Rule 6, for tables that a warning says seem to use different units.

// The advice names each warning that's about a stacked column, and that divides the stacked files.
pub spec fn names_its_warnings(
  set: Combination,
  all_layouts: [Layout],
  lineages: Lineages,
  unit_warnings: [Warning],
) -> Bool {
  every at, warning in unit_warnings {
    if is_about(warning, set.columns, lineages)
        and divides(warning, stacked_files(set, all_layouts)) {
      set.warnings.has(at)
    }
  }
}

pub spec fn stacked_files(set: Combination, all_layouts: [Layout]) -> [Int] {
  set.layouts.flat_map(at => files_of(at, all_layouts))
}

spec fn files_of(at: Int, all_layouts: [Layout]) -> [Int] {
  if 0 <= at < all_layouts.size { all_layouts[at].files } else { [] }
}

pub spec fn is_about(warning: Warning, columns: [Text], lineages: Lineages) -> Bool {
  any key in warning.keys {
    any column in columns { lineages.are_one(key, column) }
  }
}

// Some of the files are on one side, and some on another. If the warning is about one station, a
// file that's on no side might be on any.
pub spec fn divides(warning: Warning, files: [Int]) -> Bool {
  any i, side in warning.sides {
    has_any(side.files, files)
      and ((any j, other in warning.sides { i != j and has_any(other.files, files) })
        or (warning.station is not none and any file in files { not side.files.has(file) }))
  }
}

pub spec fn has_any(some_files: [Int], files: [Int]) -> Bool {
  any file in some_files { files.has(file) }
}

// Rule 6, for tables that state different units, or have one in brackets.

pub spec fn columns_of(file: File) -> [Column] {
  if file.contents is :table(table) { table.columns } else { [] }
}

// The row of units counts first, then a given unit, a unit in the heading and a word in its
// brackets.
pub spec fn unit_of(column: Column) -> Identity? {
  (column.unit_below
    else column.given_unit
    else column.name.unit
    else column.name.possible_unit)?.id
}

// A given unit is never another than the one that the file states.
pub spec fn keeps_its_own_units(file: File) -> Bool {
  every column in columns_of(file) { may_be_given(column, column.given_unit) }
}

pub spec fn may_be_given(column: Column, unit: Stated?) -> Bool {
  if (column.unit_below else column.name.unit) is some(own) and unit is some(given) {
    given.id == own.id
  }
}

// Bookkeeping gets no warnings.
pub spec fn states_a_unit(column: Column) -> Bool {
  (column.unit_below is not none or column.given_unit is not none or column.name.unit is not none)
    and roles.in_comparisons(column) == :measurement
}

// Whether some file states a unit for this column, under any of its names.
pub spec fn has_a_stated_unit(key: Text, files: [File], lineages: Lineages) -> Bool {
  any file in files {
    any column in columns_of(file) { lineages.are_one(column.key, key) and states_a_unit(column) }
  }
}

// Whether two headings are one column, which some file states a unit for, in different units.
pub spec fn disagree(first: Column, second: Column, files: [File], lineages: Lineages) -> Bool {
  lineages.are_one(first.key, second.key)
    and has_a_stated_unit(first.key, files, lineages)
    and unit_of(first) is some(one)
    and unit_of(second) is some(other)
    and one != other
}

// Wherever two files disagree, some warning shows them both.
pub spec fn show_each_disagreement(
  unit_warnings: [Warning],
  files: [File],
  lineages: Lineages,
) -> Bool {
  every a in 0..files.size {
    every b in 0..files.size {
      every first in columns_of(files[a]) {
        every second in columns_of(files[b]) {
          if disagree(first, second, files, lineages) {
            any warning in unit_warnings { shows(warning, a, first) and shows(warning, b, second) }
          }
        }
      }
    }
  }
}

// If files `a` and `b` are stacked on a column that they disagree about, the advice names a warning
// that shows them both.
pub spec fn warns_of_units(set: Combination, a: Int, b: Int, found: Survey) -> Bool {
  files = stacked_files(set, found.layouts)
  if files.has(a) and files.has(b) and 0 <= a < found.files.size and 0 <= b < found.files.size {
    every first in columns_of(found.files[a]) {
      every second in columns_of(found.files[b]) {
        if disagree(first, second, found.files, found.lineages)
            and any key in set.columns { found.lineages.are_one(first.key, key) } {
          any at, warning in found.warnings {
            set.warnings.has(at) and shows(warning, a, first) and shows(warning, b, second)
          }
        }
      }
    }
  }
}

// The warning names the column, and has its file on a side that's labeled with its unit.
pub spec fn shows(warning: Warning, file: Int, column: Column) -> Bool {
  warning.keys.has(column.key)
    and unit_of(column) is some(unit)
    and has_side(warning.sides, file, unit)
}

// Whether the file is on a side that's labeled with this unit.
pub spec fn has_side(sides: [Side], file: Int, unit: Identity) -> Bool {
  any side in sides {
    side.files.has(file) and side.unit is some(label) and label.id == unit
  }
}

// Rule 10.

pub spec fn is_in_a_layout(key: Text, all_layouts: [Layout]) -> Bool {
  any layout in all_layouts {
    any column in layout.columns { column.key == key }
  }
}

pub spec fn obeys_same(decision: Decision, all_layouts: [Layout], lineages: Lineages) -> Bool {
  if decision.ruling is :same(a, b)
      and is_in_a_layout(a, all_layouts)
      and is_in_a_layout(b, all_layouts) {
    lineages.are_one(a, b)
  }
}

// Only headings that are one column are linked by renames or stacked on each other.
pub spec fn obeys_different(decision: Decision, lineages: Lineages) -> Bool {
  if decision.ruling is :different(a, b) { not lineages.is_rename(a, b) }
}

// Rule 12.

pub spec fn skips(decision: Decision, path: Text) -> Bool {
  decision.ruling is :skip(_, pattern) and pattern.matches(path)
}

pub spec fn is_skipped(path: Text, decided: [Decision]) -> Bool {
  any decision in decided { skips(decision, path) }
}

// A table loses its columns to the last skip line that matches it. Any other file stays as it is.
pub spec fn after_skips(gist: Gist, decided: [Decision]) -> Gist {
  if gist.reason is none
      and decided.last_where(decision => skips(decision, gist.path)) is some(last)
      and last.ruling is :skip(why, _) {
    Gist { ..gist, columns: [], reason: :skipped(last.line, why) }
  } else {
    gist
  }
}

pub spec fn gists_after_skips(files: [File], decided: [Decision]) -> [Gist] {
  files.map(file => after_skips(file.gist(), decided))
}

pub spec fn has_none_skipped(positions: [Int], files: [File], decided: [Decision]) -> Bool {
  every at in positions {
    0 <= at < files.size and not is_skipped(files[at].path, decided)
  }
}

pub spec fn is_a_table(at: Int, files: [File]) -> Bool {
  0 <= at < files.size and files[at].contents is :table(_)
}

pub spec fn has_only_tables(warning: Warning, files: [File]) -> Bool {
  every side in warning.sides {
    every at in side.files { is_a_table(at, files) }
  }
}
