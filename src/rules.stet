// The rules of NOTES.md, in terms of a finished survey. survey.of claims them. None of this runs.
import ./layouts { Layout }
import ./tables { File }

// Rules 1 and 2. A file that isn't a table has a reason, by its type.

pub spec fn has_every_table(all_layouts: [Layout], files: [File]) -> Bool {
  every at, file in files {
    if file.contents is :table(_) {
      any layout in all_layouts { layout.files.has(at) }
    }
  }
}

// A layout has a file or more, and no file twice. Each is a table with its columns, in its order.
pub spec fn has_only_its_own(layout: Layout, files: [File]) -> Bool {
  all_have_keys(layout.files, tables.keys_of(layout.columns), files)
    and every i in 1..layout.files.size { layout.files[i - 1] < layout.files[i] }
}

pub spec fn all_have_keys(positions: [Int], keys: [Text], files: [File]) -> Bool {
  positions.size > 0 and every at in positions {
    0 <= at < files.size
      and files[at].contents is :table(table)
      and tables.keys_of(table.columns) == keys
  }
}

// With the rule above, this says that no file is in two layouts.
pub spec fn are_all_different(all_layouts: [Layout]) -> Bool {
  every i in 0..all_layouts.size {
    every j in 0..i {
      tables.keys_of(all_layouts[i].columns) != tables.keys_of(all_layouts[j].columns)
    }
  }
}
