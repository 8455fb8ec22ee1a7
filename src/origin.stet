// Works out which station a table came from, and when.
import unicode
import ./cells
import ./dates { Period }
import ./header/blocks { Block }
import ./headings
import ./headings/brackets
import ./headings/names
import ./headings/roles
import ./rows

const station_labels: [Str] = ["station", "station name", "station id", "station code"]
const year_labels: [Str] = ["year", "yr", "season", "harvest year", "crop year"]
const date_labels: [Str] = ["date", "dates", "period", "start date", "sowing date", "harvest date"]

// Returns the stations that a table names, in its preamble or else in a column.
pub fn named_stations(preamble: Str, block: Block, keys: [Text]) -> List<Text> {
  for label in station_labels {
    if labeled(preamble, label) is some([name, ..]) { return [name] }
  }

  column =
    station_labels.filter_map(label => keys.find_where(key => key == label)).first() else return []
  names = filled_in(block, column)
  Set.of(names.map(name => rows.unescape(name))).keys().filter(name => not is_summary(name))
}

fn filled_in(block: Block, column: Int) -> List<Str> {
  block.column(column).filter(cell => cell.kind != :empty).map(cell => cell.text)
}

const summary_words: [Str] = ["mean", "average", "total", "lsd", "cv"]

// Any sign ends a word here, as in "Mean*" or "Mean±SE".
fn is_summary(cell: Str) -> Bool {
  var spaced = ""
  for char in headings.key_of(cell).chars {
    spaced.push_char(if unicode.is_letter(char) or char.is_digit() { char } else { ' ' })
  }

  spaced.words().any(word => summary_words.has(word))
}

// Returns the first folder with a letter in its name, which passes over folders for years.
pub fn folder_station(path: Str) -> Str? {
  (folders, some(_)) = path.cut_last('/') else return none
  folders.split('/').first_where(name => name.bytes.any(byte => byte.is_letter() or byte >= 0x80))
}

pub fn period(path: Str, preamble: Str, block: Block, keys: [Text]) -> Period? {
  sampled_period(block, keys, trusts_codes: false)
    else labeled_period(preamble)
    else path_period(path)
    else title_period(preamble)
    else sampled_period(block, keys, trusts_codes: true)
}

// Uses one column, since another may be of something else, such as when a variety was released.
fn sampled_period(block: Block, keys: [Text], trusts_codes: Bool) -> Period? {
  columns = List.filled_by(keys.size, i => i).sorted_by(column => keys[column] != "date")
  for column in columns {
    values = filled_in(block, column)
    if not trusts_codes and may_be_codes(keys[column], values) { continue }
    var days = dates.parse_column(values)
    if keys[column].words().has("date") {
      days += values.filter_map(cell => dates.parse_compact(cell))
    }

    if 2 * days.size > values.size { return dates.cover(days) }
  }

  column = try keys.find_where(key => year_labels.has(key))
  dates.cover(block.column(column).filter_map(cell => dates.find_in(cell.text)))
}

const date_words: [Str] = ["date", "datum", "day", "time"]

// 10-10-10 is as likely a fertilizer or a plot as a date, unless its heading says which.
fn may_be_codes(key: Str, values: [Str]) -> Bool {
  not date_words.any(word => key.contains(word))
    and values.any(cell => cell.count("-") == 2 and cell.split('-').all(part => part.size <= 2))
}

fn labeled_period(preamble: Str) -> Period? {
  periods = (date_labels + year_labels).filter_map(label => {
    fields = try labeled(preamble, label)

    // The comma in "March 3, 2004" puts its year in a second field.
    dates.parse_column(fields[..1]).first()
      else dates.find_in(fields[0])
      else dates.parse(fields.first_items(2).join(" "), :day_first)
  })

  dates.cover(periods)
}

// The file's own name is the most exact, and then the folders from the inside out.
fn path_period(path: Str) -> Period? {
  path.split('/').filter_map(name => dates.find_in(name)).last()
}

// A title is a first line that isn't a label and its value, such as "Elevation: 1950".
fn title_period(preamble: Str) -> Period? {
  title = fields_of(preamble.cut('\n').0)
  if title.size == 1 { dates.find_in(title[0].text) } else { none }
}

// Returns the fields that follow a label, as in "# Station: Ames" or "Year,2004,,". A label that
// was left blank has none, and nor has a heading in a list of them, as in
// "Station,Latitude,Longitude".
fn labeled(preamble: Str, label: Str) -> List<Str>? {
  for line in preamble.split('\n') {
    fields = fields_of(line)
    for at in 1..fields.size {
      if headings.key_of(fields[at - 1].text) != label { continue }
      value = fields[at]
      if value.is_label or cells.kind_of(value.text) == :empty { continue }
      if fields[at - 1].is_label or not is_heading(value.text) {
        return fields[at..].map(field => field.text)
      }
    }
  }

  none
}

const place_words: [Str] = [
  "lat", "latitude", "lon", "long", "longitude", "elev", "elevation", "altitude", "county", "state",
  "region", "country",
]

// It takes all of the words, since a station may be called Wind River.
fn is_heading(text: Str) -> Bool {
  plain = brackets.closing_text(text)?.0 else text
  headings.key_of(plain).words().all(word => {
    place_words.has(word)
      or roles.by_key(word) == :bookkeeping
      or names.suggested_quantity(word) is not none
  })
}

// `is_label` says that a colon or an equals sign follows the text.
data Field { text: Str, is_label: Bool }

const field_ends = ascii_set(":=,;|\t")
const field_padding = ascii_set("#\" ")

fn fields_of(line: Str) -> List<Field> {
  var fields = List<Field>(), start = 0, follows_label = false
  for end in 0..=line.size {
    if not is_field_end(line, end) { continue }
    text = line[start..end]
    is_label = line.get(end) is some(':' | '=')
    cut = if follows_label and is_label { start_of_label(text) } else { 0 }
    for field in [
      Field { text: text[..cut], is_label: false },
      Field { text: text[cut..], is_label },
    ] {
      trimmed = field.text.trim_chars(field_padding)
      if not trimmed.is_empty() { fields.push(Field { ..field, text: trimmed }) }
    }

    start = end + 1
    follows_label = is_label
  }

  fields
}

// The colon in 10:30 doesn't end a field.
fn is_field_end(line: Str, at: Int) -> Bool {
  byte = line.get(at) else return true
  is_in_time = byte == ':' and [at - 1, at + 1].all(side => line.get(side)?.is_digit() else false)
  field_ends.has(byte) and not is_in_time
}

// Divides a value from the next label, as in the middle of "Station: Ames  Plot size: 9".
fn start_of_label(text: Str) -> Int {
  words = text.trim_end()
  if words.split_text("  ").list() is [_, .., last] { return words.size - last.size }
  space = words.find_last(' ') else return 0
  earlier = words[..space].find_last(' ') else 0
  pair = headings.key_of(words[earlier..])
  if (station_labels + date_labels + year_labels).has(pair) { earlier } else { space }
}
