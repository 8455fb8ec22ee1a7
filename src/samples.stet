// What's kept of a column's values, so that thousands of tables fit in memory.
import unicode
import ./cells { Cell, Kind }
import ./dates
import ./notations { Notation }

// Where most of some numbers lie: their 10th, 50th and 90th percentiles.
pub data Spread { low: F64, middle: F64, high: F64 }

pub fn Spread.has(self, value: F64) -> Bool { @low <= value <= @high }
pub fn Spread.overlaps(self, other: Spread) -> Bool { @low <= other.high and other.low <= @high }

// `count` is how many values the spread or the words came from.
// - For numbers, `spread` leaves out zeros, which are the same in most units and swamp rainfall.
// - For dates, it's of the day of the year.
// - `words` has the first few different ones, in lower case.
pub data Sample {
  kind: Kind = :empty,
  count: Int = 0,
  spread: Spread? = none,
  words: List<Text> = [],
}

const max_words = 32
const max_word_bytes = 40

pub fn of_column(column: [Cell], notation: Notation) -> Sample {
  kind = commonest(column.map(cell => notation.kind_of(cell)))
  match kind {
    :empty | :time => Sample { kind }
    :number => of_numbers(kind, notation.numbers_in(column).filter(number => number != 0.0))
    :date => of_dates(column.map(cell => notation.without_thousands(cell.text)))
    :word => {
      words = column.filter(cell => notation.kind_of(cell) == :word)
      of_words(words.map(cell => notation.without_thousands(cell.text)))
    }
  }
}

// Combines the samples of several files. Each file has one vote, so a stray one doesn't count.
pub fn pool(samples: [Sample]) -> Sample {
  kind = commonest(samples.map(sample => sample.kind))
  alike = samples.filter(sample => sample.kind == kind)
  Sample {
    kind,
    count: alike.sum(sample => sample.count),
    spread: typical(alike.filter_map(sample => sample.spread)),
    words: first_distinct(alike.flat_map(sample => sample.words)),
  }
}

pub fn typical(spreads: [Spread]) -> Spread? {
  Spread {
    low: try median(spreads.map(spread => spread.low)),
    middle: try median(spreads.map(spread => spread.middle)),
    high: try median(spreads.map(spread => spread.high)),
  }
}

// This takes one of the numbers, and not the mean of two, which may be in different units.
pub fn median(take numbers: List<F64>) -> F64? {
  numbers.sort_by(number => number)
  numbers.get(numbers.size / 2)
}

// Returns :empty only if they all are.
fn commonest(kinds: [Kind]) -> Kind {
  filled = Kind.all.filter(kind => kind != :empty and kinds.has(kind))
  filled.min_by(kind => -kinds.count(other => other == kind)) else :empty
}

fn of_numbers(kind: Kind, take numbers: List<F64>) -> Sample {
  if numbers.is_empty() { return Sample { kind } }
  numbers.sort_by(number => number)
  tail = numbers.size / 10
  spread = Spread {
    low: numbers[tail],
    middle: numbers[numbers.size / 2],
    high: numbers[numbers.size - 1 - tail],
  }

  Sample { kind, count: numbers.size, spread }
}

fn of_dates(texts: [Text]) -> Sample {
  days = dates.parse_column(texts.map(text => text[..]))
  of_numbers(:date, days.map(day => F64(day.first.day_of_year())))
}

fn of_words(words: [Text]) -> Sample {
  distinct = first_distinct(words).map(word => unicode.name_key(word.first_bytes(max_word_bytes)))
  Sample { kind: :word, count: words.size, words: first_distinct(distinct) }
}

fn first_distinct<T: Key + Copy>(items: [T]) -> List<T> {
  var distinct = List<T>()
  for item in items {
    if distinct.size == max_words { break }
    distinct.push_unique(item)
  }

  distinct
}
