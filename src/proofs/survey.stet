// The steps from the claims of the survey's parts to those on its result.
part of survey

spec fn has_every_header(headers: [Set<Text>], files: [File], in_use: Map<Text, Text>) -> Bool {
  every file in files {
    every header in file.headers {
      any keys in headers {
        every key in header {
          if in_use.has(key) { keys.has(key) }
        }
      }
    }
  }
}

spec fn has_only(headers: [Set<Text>], in_use: Map<Text, Text>) -> Bool {
  every keys in headers {
    every key in keys { in_use.has(key) }
  }
}

proof fn renames_are_never_together(lineages: Lineages, files: [File], in_use: Map<Text, Text>) {
  require has_every_header(lineages.headers, files, in_use) and has_only(lineages.headers, in_use)
  claim every a: Text {
    every b: Text {
      if lineages.is_rename(a, b) { rules.never_together(a, b, files) }
    }
  }
}

proof fn different_lines_are_obeyed(
  lineages: Lineages,
  decided: [Decision],
  in_use: Map<Text, Text>,
) {
  require pairings.has_every_pair(lineages.headers, decided, in_use)
  require has_only(lineages.headers, in_use)
  claim every decision in decided { rules.obeys_different(decision, lineages) }
}

spec fn has_no_skipped_table(files: [File], decided: [Decision]) -> Bool {
  every file in files {
    if file.contents is :table(_) { not rules.is_skipped(file.path, decided) }
  }
}

proof fn no_table_left_is_skipped(files: [File], earlier: [File], decided: [Decision]) {
  require is_permutation(gists(files), rules.gists_after_skips(earlier, decided))
  claim has_no_skipped_table(files, decided)
}

proof fn nothing_skipped_is_stacked(found: Survey, decided: [Decision]) {
  require has_no_skipped_table(found.files, decided)
  require every layout in found.layouts { rules.has_only_its_own(layout, found.files) }
  claim every set in found.combinations {
    rules.has_none_skipped(rules.stacked_files(set, found.layouts), found.files, decided)
  }
}

proof fn disagreements_are_named(found: Survey) {
  require rules.show_each_disagreement(found.warnings, found.files, found.lineages)
  require every set in found.combinations {
    rules.names_its_warnings(set, found.layouts, found.lineages, found.warnings)
  }

  claim every set in found.combinations {
    every a: Int {
      every b: Int { rules.warns_of_units(set, a, b, found) }
    }
  }
}

proof fn chain_is_one_column(names: [Text], found: Survey) {
  require every from: Text {
    every to: Text {
      if rules.shows_rename(found, from, to) { found.lineages.is_rename(from, to) }
    }
  }

  claim if rules.is_chain(names, found) and names.size > 1 {
    found.lineages.are_one(names[0], names[names.size - 1])
  }

  if names.size > 2 { chain_is_one_column(names[..names.size - 1], found) }
}
