// Has all the spellings of a heading, across the archive, say the same thing.
import ../stated
import ../tables { Column, File, gists }
import ./names { Name }

// Reads each key as the earliest of its clearest headings does, so "N rate (kg N/ha)" and
// n_rate_kg_n_ha never disagree.
pub fn unify_names(edit files: [File]) {
  claim identical(gists(files), gists(old files))

  clearest = clearest_names(files)
  for edit file in files {
    file.reread_headings(column => reread(column, try clearest.get(column.key)))
  }
}

// Has a name for each key that some heading makes clearer.
fn clearest_names(files: [File]) -> Map<Text, Name> {
  var clearest = Map<Text, Name>()
  for file in files {
    table = file.table() else continue
    for column in table.columns {
      keep_if_clearer(edit clearest, column.key, column.name)

      // "N rate (kg N ha-1)" shows where the unit begins in n_rate_kg_n_ha too.
      if stated.is_unfamiliar(column.name.unit) and not column.name.has_serial {
        keep_if_clearer(edit clearest, column.plain_key(), column.name)
      }
    }
  }

  clearest
}

fn keep_if_clearer(edit clearest: Map<Text, Name>, key: Str, name: Name) {
  best = clearest.get(key).map(earlier => clarity(earlier)) else Clarity {}
  if clarity(name) > best { clearest[key] = name }
}

// What a heading's punctuation and capitals show that its key doesn't, with the weightiest first.
// That's a serial number, since another spelling may take it for a unit.
data Clarity { has_serial: Bool = false, is_marked: Bool = false, has_symbol: Bool = false }

Clarity is Ordered

fn clarity(name: Name) -> Clarity {
  Clarity {
    has_serial: name.has_serial,
    is_marked: name.is_marked,
    has_symbol: name.symbol is not none,
  }
}

// Returns none if the column's own heading is as clear and agrees, so that it keeps its spelling.
fn reread(column: Column, clearest: Name) -> Name? {
  own = column.name
  if clarity(own) >= clarity(clearest) and not stated.differ(own.unit, clearest.unit) {
    return none
  }

  // "Seed (mg)" that's read as "Seed Mg" still has a word in brackets, unless that turns out to be
  // a serial number.
  in_brackets = if own.has_serial == clearest.has_serial { own.possible_unit } else { none }
  Name { ..clearest, possible_unit: in_brackets else clearest.possible_unit }
}
