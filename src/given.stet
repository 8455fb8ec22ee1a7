// Gives tables what a person has decided about them.
import ./decisions { Decision }
import ./tables { File }

// Returns the numbers of the station lines that count for some table.
pub fn give_stations(edit files: [File], decided: [Decision]) -> Set<Int> {
  var used = Set<Int>()
  for edit file in files {
    if file.table() is none { continue }
    for decision in reverse decided {
      :station(name, pattern) = decision.ruling else continue
      if pattern.matches(file.path) {
        file.give_station(name)
        _ = used.add(decision.line)
        break
      }
    }
  }

  used
}
