// Reads what a person has decided, with one decision on a line.
import glob
import unicode
import ./headings
import ./stated { Stated }
import ./tables { File }

// Matches a file's whole path below the archive's folder.
pub type Pattern { wildcard: Text }

// Only * is special, so glob's other signs are escaped.
pub fn Pattern.new(text: Str) -> Pattern {
  Pattern { wildcard: text.replace(`\`, `\\`).replace("?", `\?`) }
}

pub fn Pattern.matches(self, path: Str) -> Bool { glob.matches_wildcard(@wildcard, path) }

// Headings are given by their keys. A unit is none if it would state nothing in a row of units.
pub type Ruling =
  | same(Text, Text)
  | different(Text, Text)
  | unit(key: Text, Stated?, Pattern)
  | station(name: Text, Pattern)
  | skip(reason: Text, Pattern)

// `text` is the whole line, trimmed.
pub data Decision { line: Int, text: Text, ruling: Ruling }
  where not (ruling is :same(a, b) and a == b)

pub type Problem =
  | not_utf8
  | no_such_form
  | empty_field
  | one_heading_twice
  | side_by_side(path: Text)
  | kept_apart(line: Int)

// A line that can't be obeyed, so that there's no survey.
pub data Refusal { line: Int, problem: Problem }

pub fn Refusal.message(self) -> Text {
  reason = match @problem {
    :not_utf8 => "it isn't UTF-8"
    :no_such_form => "expected same|A|B, different|A|B, unit|HEADING|UNIT|PATTERN, station|NAME|PATTERN or skip|REASON|PATTERN"
    :empty_field => "a field is empty"
    :one_heading_twice => "it has one heading twice"
    :side_by_side(path) => "it would join two columns of {path}"
    :kept_apart(line) => "it would join two headings that line {line} keeps apart"
  }

  "line {@line}: {reason}"
}

// Reads the decisions about these files. Fails with the Refusal of the first line that's none.
pub fn about(files: [File], bytes: [u8]) -> List<Decision> {
  parse(bytes, keys_left(files, skip_patterns(bytes)))
}

// What a heading means can depend on a skip line below it, so those are read ahead. Lines that are
// wrong are left for `parse` to refuse, in their order.
fn skip_patterns(bytes: [u8]) -> List<Pattern> {
  lines_of(bytes).filter_map(raw => {
    ruling = ruling_of(try raw.utf8(), Set()) catch _ { return none }
    if ruling is :skip(_, pattern) { pattern } else { none }
  })
}

// Returns the keys of the columns of all the tables that won't be skipped.
fn keys_left(files: [File], skips: [Pattern]) -> Set<Text> {
  var keys = Set<Text>()
  for file in files {
    table = file.table() else continue
    is_news = table.columns.any(column => not keys.has(column.key))
    if is_news and not skips.any(pattern => pattern.matches(file.path)) {
      keys.extend(table.keys())
    }
  }

  keys
}

fn lines_of(bytes: [u8]) -> List<[u8]> {
  (bytes.strip_prefix("\u{feff}") else bytes).split('\n').list()
}

// `in_use` has the layouts' keys.
fn parse(bytes: [u8], in_use: Set<Text>) -> List<Decision> {
  var decided = List<Decision>()
  for at, raw in lines_of(bytes) {
    line = at + 1
    text = unicode.trim(raw.utf8() else fail Refusal { line, problem: :not_utf8 })
    if text.is_empty() or text.starts_with("#") { continue }
    ruling = ruling_of(text, in_use) catch problem { fail Refusal { line, problem } }
    decided.push(Decision { line, text, ruling })
  }

  decided
}

fn ruling_of(line: Str, in_use: Set<Text>) -> Ruling {
  fields = line.split('|').map(field => unicode.trim(field))
  if fields.has("") { fail Problem.empty_field }
  match fields[..] {
    ["same" | "different", first, second] => {
      a = headings.key_meant_by(first, in_use)
      b = headings.key_meant_by(second, in_use)
      if a == b { fail Problem.one_heading_twice }
      if fields[0] == "same" { :same(a, b) } else { :different(a, b) }
    }
    ["unit", heading, unit, pattern] => {
      :unit(headings.key_meant_by(heading, in_use), stated.in_cell(unit), Pattern(pattern))
    }
    ["station", name, pattern] => :station(name, Pattern(pattern))
    ["skip", reason, pattern] => :skip(reason, Pattern(pattern))
    else => fail Problem.no_such_form
  }
}
