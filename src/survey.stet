// Works out everything that the report says, from the files' tops. It uses no ports.
import ./headings
import ./layouts { Layout }
import ./tables { File }

// Files and layouts are in order of date, with the undated ones last.
pub data Survey { files: List<File>, layouts: List<Layout> }

pub fn of(take files: List<File>) -> Survey {
  files.sort_by(file => {
    start = file.table()?.period?.first.day_number()
    (start is none, start else 0, file.path[..])
  })

  unify_stations(edit files)
  groups = layouts.group(files.map(file => file.table()?.keys()))
  all_layouts = groups.map(group => layouts.summarize(group, files))
  Survey { files, layouts: all_layouts }
}

// Spells each station as its earliest file does, so "North Farm" and north_farm/ are one.
fn unify_stations(edit files: [File]) {
  var spellings = Map<Text, Text>()
  for edit file in files {
    if edit file.contents is :table(table) {
      var stations = Set<Text>()
      for name in table.stations {
        _ = stations.add(spellings.get_or_insert(headings.key_of(name), name))
      }

      table.stations = stations.keys()
    }
  }
}
