// Weighs the signs that one column is another under a new name.
import time
import ./headings/roles
import ./jumps
import ./layouts { Layout }
import ./samples { Sample, Spread }
import ./stated { Stated }
import ./tables { Column }
import ./units { Quantity }

pub table Clue      | points: Int | description: Str {
  same_name         | 3           | "the same name but for its unit or spacing"
  similar_name      | 2           | "similar names"
  same_words        | 3           | "the same words in the cells"
  some_words        | 2           | "a few of the same words in the cells"
  similar_numbers   | 2           | "similar values"
  converted_numbers | 1           | "values that match after a change of units"
  same_season       | 2           | "dates in the same season"
  same_place        | 1           | "the same place in the header"
  succession        | 1           | "one ends before the other begins"
  concurrent        | -2          | "although a station used both for years"
}

// No clue is enough alone.
pub const enough_points = 4

pub fn points(clues: [Clue]) -> Int { clues.sum(clue => clue.points) }

// What's needed of a column, worked out once since it's compared with many others. `sides` has
// the pairs of opposites that its name uses one of, and whether that's the first.
pub data Suspect {
  key: Text,
  words: List<Text>,
  letters: Text,
  digits: Text,
  sides: List<(Int, Bool)>,
  unit: Stated?,
  quantity: Quantity?,
  is_bookkeeping: Bool,
  sample: Sample,
}

pub fn suspect(column: Column) -> Suspect {
  stem = column.name.stem[..]
  Suspect {
    key: column.key,
    words: stem.words().map(word => "{word}"),
    letters: stem.replace(" ", ""),
    digits: stem.bytes.filter(byte => byte.is_digit()).utf8_lossy(),
    sides: sides_of(stem),
    unit: column.unit(),
    quantity: column.unit()?.quantity() else column.name.suggested_by(stem),
    is_bookkeeping: roles.in_comparisons(column) == :bookkeeping,
    sample: column.sample,
  }
}

// Returns what two columns' names and values suggest, or none if they rule a rename out.
pub fn compare(a: Suspect, b: Suspect) -> List<Clue>? {
  if a.sample.kind != b.sample.kind and a.sample.kind != :empty and b.sample.kind != :empty {
    return none
  }

  if a.digits != b.digits and not a.digits.is_empty() and not b.digits.is_empty() { return none }
  if measure_different_things(a, b) { return none }
  if a.sides.any(((pair, is_first)) => b.sides.has((pair, not is_first))) { return none }

  name: Clue? = if a.letters == b.letters {
    :same_name
  } else if are_similar(a, b) {
    :similar_name
  } else {
    none
  }

  if name is none
      and ((a.is_bookkeeping and b.quantity is not none)
        or (b.is_bookkeeping and a.quantity is not none)) {
    return none
  }

  // Values in units with no conversion between them could be any distance apart.
  if stated.differ(a.unit, b.unit) and has_unfamiliar_unit(a, b) {
    return [name].filter_map(clue => clue)
  }

  values = value_clue(a, b)
  if values is none and name != :same_name and are_far_apart(a, b) { return none }
  [name, values].filter_map(clue => clue)
}

fn has_unfamiliar_unit(a: Suspect, b: Suspect) -> Bool {
  stated.is_unfamiliar(a.unit) or stated.is_unfamiliar(b.unit)
}

// With an unfamiliar unit, the quantity is a guess from the name, which can't tell a name from
// itself: a grain weight in ton/ac is no more a mass than one in kg/ha.
fn measure_different_things(a: Suspect, b: Suspect) -> Bool {
  if a.letters == b.letters and has_unfamiliar_unit(a, b) { return false }
  a.quantity is some(first) and b.quantity is some(second) and first != second
}

const opposites: [(Str, Str)] = [
  ("min", "max"),
  ("wet", "dry"),
  ("fresh", "dry"),
  ("air", "soil"),
  ("sow", "harvest"),
  ("planting", "harvest"),
  ("start", "end"),
  ("grain", "straw"),
  ("root", "shoot"),
]

fn sides_of(name: Str) -> List<(Int, Bool)> {
  var sides = List<(Int, Bool)>()
  for pair, (first, second) in opposites {
    if name.contains(first) != name.contains(second) { sides.push((pair, name.contains(first))) }
  }

  sides
}

// As "tmax" is to "temp max", or "ht" to "plant height".
fn are_similar(a: Suspect, b: Suspect) -> Bool {
  are_alike(a.letters, b.letters)
    or has_words_of(a.words, b.words)
    or has_words_of(b.words, a.words)
}

fn has_words_of(longer: [Text], shorter: [Text]) -> Bool {
  shorter.size <= longer.size and shorter.all(word => longer.any(other => are_alike(word, other)))
}

// Whether one word is the other, its abbreviation or a slip in typing it.
fn are_alike(a: Str, b: Str) -> Bool {
  if a.get(0) != b.get(0) { return false }
  if a.size != b.size {
    return if a.size < b.size { abbreviates(a, b) } else { abbreviates(b, a) }
  }

  differences = List.filled_by(a.size, at => at).filter(at => a[at] != b[at])
  match differences[..] {
    [] => true
    [at] => a.size >= 6 and at < a.size - 1  // A last letter is often a label, as in "soil n".
    [i, j] => j == i + 1 and a[i] == b[j] and a[j] == b[i]
    else => false
  }
}

// One letter may stand for a long word such as "nitrogen", but "p" isn't "ph".
fn abbreviates(short: Str, long: Str) -> Bool {
  if short.size == 1 and long.size < 6 { return false }
  var matched = 0
  for byte in long.bytes {
    if short.get(matched) == byte { matched += 1 }
  }

  matched == short.size
}

fn value_clue(a: Suspect, b: Suspect) -> Clue? {
  if a.sample.kind == :word {
    common = a.sample.words.count(word => b.sample.words.has(word))
    fewer = min(a.sample.words.size, b.sample.words.size)

    // A few words in common, such as yes and no, turn up in unrelated columns.
    if common == 0 or 2 * common < fewer { return none }
    return if common >= 3 { :same_words } else { :some_words }
  }

  first = try a.sample.spread
  second = try b.sample.spread
  if a.sample.kind == :date {
    return if first.overlaps(second) or (first.middle - second.middle).abs() <= 30.0 {
      :same_season
    } else {
      none
    }
  }

  if a.unit?.unit() is some(from) and b.unit?.unit() is some(to) and from != to {
    converted = units.convert(first.middle, from, to)
    return if jumps.factor_between(converted, second.middle) <= 1.5 {
      :converted_numbers
    } else {
      none
    }
  }

  if are_close(first, second) { return :similar_numbers }
  if jumps.between(first, second, a.quantity else b.quantity)?.guess is not none {
    :converted_numbers
  } else {
    none
  }
}

fn are_close(a: Spread, b: Spread) -> Bool {
  factor = jumps.factor_between(a.middle, b.middle)
  (a.middle > 0.0) == (b.middle > 0.0) and (factor <= 1.1 or (factor <= 1.5 and a.overlaps(b)))
}

fn are_far_apart(a: Suspect, b: Suspect) -> Bool {
  a.sample.kind == :number
    and a.sample.spread is some(first)
    and b.sample.spread is some(second)
    and not first.overlaps(second)
    and jumps.factor_between(first.middle, second.middle) >= 3.0
}

// Returns what the dates of two layouts suggest. A new name replaces the old one, so a station that
// kept using both probably had two different tables.
pub fn timing(earlier: Layout, later: Layout) -> Clue? {
  var pairs = earlier.usage.filter_map(use => {
    (try use.period, try later.usage.first_where(other => other.station == use.station)?.period)
  })

  if pairs.is_empty() { pairs.push((try earlier.period, try later.period)) }
  if pairs.all(((old_use, new_use)) => old_use.ends_before(new_use)) { return :succession }
  overlaps = pairs.map(((a, b)) => time.days_between(max(a.first, b.first), min(a.last, b.last)))
  if earlier.shares_a_station(later) and overlaps.all(days => days > 366) {
    :concurrent
  } else {
    none
  }
}
