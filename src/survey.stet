// Works out everything that the report says, from the files' tops. It uses no ports.
part proofs/survey

import ./combining { Combination }
import ./decisions { Decision }
import ./family { Descent }
import ./given
import ./headings/spellings
import ./layouts { Layout }
import ./lineages { Lineages }
import ./pairings
import ./renames { Rename }
import ./rules
import ./tables { File, gists }
import ./warnings { Warning }

// Files and layouts are in order of date, with the undated ones last. `descents` has an entry for
// each layout. `lineages` says which headings the renames make one column. `unused` has the
// decisions that had nothing to apply to.
pub data Survey {
  files: List<File>,
  layouts: List<Layout>,
  spellings: Map<Text, Text>,
  renames: List<Rename>,
  lineages: Lineages,
  descents: List<Descent?>,
  warnings: List<Warning>,
  combinations: List<Combination>,
  unused: List<Decision>,
}

// Returns the heading that a key was first seen as.
pub fn Survey.heading(self, key: Str) -> Str { @spellings[key] }

// Fails with a Refusal if a decision can't be obeyed.
pub fn of(take files: List<File>, decided: [Decision] = []) -> Survey {
  // No file is lost or repeated, and each keeps its path, its headers and its columns or reason.
  // But a table that's skipped has the last such line for its reason, in place of its columns.
  claim if succeeds {
    is_permutation(gists(result.files), rules.gists_after_skips(old files, decided))
  }

  claim if succeeds { is_permutation(paths(result.files), paths(old files)) }

  // Each table is in exactly one layout, with the others that have the same columns in that order.
  claim if succeeds { rules.has_every_table(result.layouts, result.files) }
  claim if succeeds {
    every layout in result.layouts { rules.has_only_its_own(layout, result.files) }
  }

  claim if succeeds { rules.are_all_different(result.layouts) }

  // Two columns that appear together in any file are never reported as a rename, nor linked by a
  // chain of renames.
  claim if succeeds {
    every from: Text {
      every to: Text {
        if rules.shows_rename(result, from, to) { result.lineages.is_rename(from, to) }
      }
    }
  }

  claim if succeeds {
    every a: Text {
      every b: Text {
        if result.lineages.is_rename(a, b) { rules.never_together(a, b, result.files) }
      }
    }
  }

  claim if succeeds {
    every names: List<Text> {
      if rules.is_chain(names, result) and names.size > 0 and names[0] != names[names.size - 1] {
        rules.never_together(names[0], names[names.size - 1], result.files)
      }
    }
  }

  // No headings are taken for one column unless the renames that are listed link them.
  claim if succeeds { rules.are_joined_only_by(result.renames, result.lineages) }
  claim if succeeds {
    every set in result.combinations {
      rules.stacks_like_on_like(set, result.layouts, result.lineages)
    }
  }

  // Files that a warning divides are never stacked on its column without that warning.
  claim if succeeds {
    every set in result.combinations {
      rules.names_its_warnings(set, result.layouts, result.lineages, result.warnings)
    }
  }

  // Nor are files that state different units, in a heading, in its brackets or in a row of units.
  claim if succeeds {
    every set in result.combinations {
      every a: Int {
        every b: Int { rules.warns_of_units(set, a, b, result) }
      }
    }
  }

  // No decision hides a unit that a file states.
  claim if succeeds {
    every file in result.files { rules.keeps_its_own_units(file) }
  }

  claim if succeeds {
    every decision in decided { rules.obeys_same(decision, result.layouts, result.lineages) }
  }

  claim if succeeds {
    every decision in decided { rules.obeys_different(decision, result.lineages) }
  }

  // No file that a skip line matches is offered for combining.
  claim if succeeds {
    every set in result.combinations {
      rules.has_none_skipped(rules.stacked_files(set, result.layouts), result.files, decided)
    }
  }

  // Nor is one on a side of a warning.
  claim if succeeds {
    every warning in result.warnings {
      every side in warning.sides { rules.has_none_skipped(side.files, result.files, decided) }
    }
  }

  // This comes first, so that no other line counts for a skipped table.
  var used = given.skip_tables(edit files, decided)
  used.add_all(prepare(edit files, decided))
  all_layouts = layouts.of(files)
  spellings = first_spellings(all_layouts)
  used.extend(pairings.lines_used(decided, spellings))
  var lineages =
    Lineages(distinct_headers(files, spellings) + pairings.kept_apart(decided, spellings))
  confirmed = pairings.confirm(decided, files, all_layouts, edit lineages)
  accepted = renames.find(all_layouts, confirmed, edit lineages)
  descents = family.trace(all_layouts, lineages)
  unit_warnings = warnings.find(files, all_layouts, lineages)
  families = family.families(descents)
  combinations = combining.find(all_layouts, families, accepted, lineages, unit_warnings)
  found = Survey {
    files,
    layouts: all_layouts,
    spellings,
    renames: accepted,
    lineages,
    descents,
    warnings: unit_warnings,
    combinations,
    unused: decided.filter(decision => not used.has(decision.line)),
  }

  proof renames_are_never_together(found.lineages, found.files, found.spellings)
  proof different_lines_are_obeyed(found.lineages, decided, found.spellings)
  proof no_table_left_is_skipped(found.files, old files, decided)
  proof nothing_skipped_is_stacked(found, decided)
  proof disagreements_are_named(found)
  prove every names: List<Text> {
    if rules.is_chain(names, found) and names.size > 1 {
      found.lineages.are_one(names[0], names[names.size - 1])
    }
  } by {
    chain_is_one_column(names, found)
  }

  found
}

pub spec fn paths(files: [File]) -> [Text] { files.map(file => file.path) }

// Puts the files in order, and obeys the station and unit lines. Returns the numbers of those used.
fn prepare(edit files: [File], decided: [Decision]) -> Set<Int> {
  claim is_permutation(gists(files), gists(old files))
  claim is_permutation(paths(files), paths(old files))
  claim every file in files { rules.keeps_its_own_units(file) }

  station_lines = given.give_stations(edit files, decided)
  prove paths(files) == paths(old files)
  put_in_order(edit files)

  // What a heading states isn't known until its spellings agree, so this can't come sooner.
  unit_lines = given.give_units(edit files, decided)
  station_lines.union(unit_lines)
}

// Sorts the files by date, and has them agree on how stations are spelled and headings are read.
fn put_in_order(edit files: [File]) {
  claim is_permutation(gists(files), gists(old files))
  claim is_permutation(paths(files), paths(old files))

  files.sort_by(file => {
    start = file.table()?.period?.first.day_number()
    (start is none, start else 0, file.path[..])
  })

  unify_stations(edit files)
  spellings.unify_names(edit files)
}

fn first_spellings(all_layouts: [Layout]) -> Map<Text, Text> {
  var spellings = Map<Text, Text>()
  for layout in all_layouts {
    for column in layout.columns { _ = spellings.get_or_insert(column.key, column.shown()) }
  }

  spellings
}

// Only layouts' columns can be renamed, so this keeps just the keys that are `in_use`. Rows of
// words that might be headers can have millions of others.
fn distinct_headers(files: [File], in_use: Map<Text, Text>) -> List<Set<Text>> {
  claim has_every_header(result, files, in_use)
  claim has_only(result, in_use)

  kept = files.flat_map(file => headers_in_use(file, in_use))
  Set.of(kept).map(keys => Set.of(keys))
}

fn headers_in_use(file: File, in_use: Map<Text, Text>) -> List<List<Text>> {
  claim every header in file.headers {
    any keys in result {
      every key in header {
        if in_use.has(key) { keys.has(key) }
      }
    }
  }

  claim every keys in result {
    every key in keys { in_use.has(key) }
  }

  file.headers.map(keys => keys.filter(key => in_use.has(key)))
}

// Spells each station as its earliest file does, so "North Farm" and north_farm/ are one.
fn unify_stations(edit files: [File]) {
  claim identical(gists(files), gists(old files))

  var spellings = Map<Text, Text>()
  for edit file in files { file.respell_stations(edit spellings) }
}
