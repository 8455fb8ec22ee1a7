// Gives tables what a person has decided about them.
import ./decisions { Decision, Pattern }
import ./rules
import ./stated { Stated }
import ./tables { File, gists }

// Returns the numbers of the skip lines that count for some table.
pub fn skip_tables(edit files: [File], decided: [Decision]) -> Set<Int> {
  claim identical(gists(files), rules.gists_after_skips(old files, decided))

  // Most lines may be of other kinds, and needn't be looked at for each table.
  skips = decided.filter(decision => decision.ruling is :skip(_, _))
  var used = Set<Int>()
  for edit file in files {
    if file.table() is none { continue }
    for decision in reverse skips {
      if decision.ruling is :skip(why, pattern) and pattern.matches(file.path) {
        file.skip(decision.line, why)
        _ = used.add(decision.line)
        break
      }
    }
  }

  used
}

// Returns the numbers of the station lines that count for some table.
pub fn give_stations(edit files: [File], decided: [Decision]) -> Set<Int> {
  claim identical(gists(files), gists(old files))

  var used = Set<Int>()
  for edit file in files {
    if file.table() is none { continue }
    for decision in reverse decided {
      :station(name, pattern) = decision.ruling else continue
      if pattern.matches(file.path) {
        file.give_station(name)
        _ = used.add(decision.line)
        break
      }
    }
  }

  used
}

data UnitLine { number: Int, unit: Stated, pattern: Pattern }

// Returns the numbers of the unit lines that count for some table.
pub fn give_units(edit files: [File], decided: [Decision]) -> Set<Int> {
  claim identical(gists(files), gists(old files))
  claim every file in files { rules.keeps_its_own_units(file) }

  by_key = unit_lines(decided)
  var used = Set<Int>()
  for edit file in files {
    path = copy file.path
    file.give_units(column => {
      line = try by_key.get(column.key)?.last_where(own => {
        own.pattern.matches(path) and not stated.differ(own.unit, column.own_unit())
      })

      _ = used.add(line.number)
      line.unit
    })
  }

  used
}

fn unit_lines(decided: [Decision]) -> Map<Text, List<UnitLine>> {
  var by_key = Map<Text, List<UnitLine>>()
  for decision in decided {
    :unit(key, some(unit), pattern) = decision.ruling else continue
    by_key.get_or_insert(key, []).push(UnitLine { number: decision.line, unit, pattern })
  }

  by_key
}
