// Reads dates as field stations write them.
import time { Date }

// The days from `first` to `last`. A date that's only partly known, such as a year, is a Period
// of all the days that it could be.
pub data Period { first: Date, last: Date }

pub fn Period.ends_before(self, other: Period) -> Bool { @last < other.first }

// Shows whole years as years, and anything else by its months.
pub fn Period.text(self) -> Text {
  is_whole_years = (@first.month, @first.day, @last.month, @last.day) == (1, 1, 12, 31)
  show_from = if is_whole_years { "{@first.year}" } else { "{@first.year_month()}" }
  show_to = if is_whole_years { "{@last.year}" } else { "{@last.year_month()}" }
  if show_from == show_to { show_from } else { "{show_from} to {show_to}" }
}

// Returns the shortest period that includes all of these.
pub fn cover(periods: [Period]) -> Period? {
  first = try periods.map(period => period.first).min()
  last = try periods.map(period => period.last).max()
  Period { first, last }
}

// This range leaves out placeholders, such as a spreadsheet's 1900-01-01 or 9999-12-31.
fn is_plausible(year: Int) -> Bool { 1901 <= year <= 2099 }

pub fn parse_year(text: Str) -> Period? {
  year = try digits(text, 4)
  if not is_plausible(year) { return none }
  Period { first: try Date.of(year, 1, 1), last: try Date.of(year, 12, 31) }
}

// Reads 20040317. It looks like a number, so it's only tried where a date is expected.
pub fn parse_compact(text: Str) -> Period? {
  number = try digits(text, 8)
  one_day(number / 10_000, number / 100 % 100, number % 100)
}

// How to read a date such as 03/04/2005.
pub type Order = day_first | month_first

// Reads a day or a month, and ignores a time of day after it.
pub fn parse(text: Str, order: Order) -> Period? {
  match (try parts_of(text))[..] {
    [year, month] if year.size == 4 and text.get(4) != '.' and month_named(year) is none =>
      one_month(try digits(year, 4), month_named(month) else try digits(month, 2))
    [month, year] => one_month(try digits(year, 4), try month_named(month))
    [a, b, c] => {
      if digits(a, 4) is some(year) {
        return one_day(year, month_named(b) else try small(b), try small(c))
      }

      year = try full_year(c)
      if month_named(a) is some(month) { return one_day(year, month, try small(b)) }
      if month_named(b) is some(month) { return one_day(year, month, try small(a)) }

      // Nobody who writes dots puts the month first.
      if order == :day_first or text.get(a.size) == '.' {
        one_day(year, try small(b), try small(a))
      } else {
        one_day(year, try small(a), try small(b))
      }
    }
    else => none
  }
}

// Reads the dates in a column, in the order that makes sense of more of them. If neither does,
// each date covers both of its readings.
pub fn parse_column(cells: [Str]) -> List<Period> {
  day_first = cells.filter_map(cell => parse(cell, :day_first))
  month_first = cells.filter_map(cell => parse(cell, :month_first))
  if day_first.size > month_first.size { return day_first }
  if month_first.size > day_first.size { return month_first }
  cells.filter_map(cell => cover(Order.all.filter_map(order => parse(cell, order))))
}

const digit = ascii_set("0123456789")
const letter = ascii_set_where(c => c is 'a'..='z' | 'A'..='Z')
const punctuation = ascii_set("-/., ")

// Covers all the years and year-first dates in a file's name or a line of text.
pub fn find_in(text: Str) -> Period? {
  var found = List<Period>(), at = 0
  while at < text.size {
    end = text.skip(at, digit)
    if end > at {
      number = text[at..end]
      day = parse(text[at..].first_bytes(10).replace("_", "-"), :day_first)
      period = if number.size == 4 { day else parse_year(number) } else { parse_compact(number) }
      if period is some(known) { found.push(known) }
    }

    at = end + 1
  }

  cover(found)
}

// Splits a date into at most three numbers or words.
fn parts_of(text: Str) -> List<Str>? {
  var parts = List<Str>(), at = 0
  while at < text.size and parts.size < 3 {
    start = if parts.is_empty() { 0 } else { text.skip(at, punctuation) }
    at = max(text.skip(start, digit), text.skip(start, letter))
    if at == start { return none }
    parts.push(text[start..at])
  }

  rest = text[at..]
  if rest.is_empty() or (rest[0] is ' ' | 'T' and rest.has(':')) { parts } else { none }
}

fn digits(text: Str, count: Int) -> Int? {
  if text.size == count { text.parse_digits(10) } else { none }
}

fn small(text: Str) -> Int? { digits(text, 1) else digits(text, 2) }

// Two digits are read as POSIX reads them, from 1969 to 2068.
fn full_year(text: Str) -> Int? {
  short = digits(text, 2) else return digits(text, 4)
  short + if short >= 69 { 1900 } else { 2000 }
}

fn month_named(text: Str) -> Int? {
  if text.size < 3 { return none }
  1 + try time.month_names.find_where(
    name => name.first_bytes(text.size).equals_no_case_ascii(text)
  )
}

fn one_day(year: Int, month: Int, day: Int) -> Period? {
  date = try Date.of(year, month, day)
  if is_plausible(year) { Period { first: date, last: date } } else { none }
}

fn one_month(year: Int, month: Int) -> Period? {
  first = (try one_day(year, month, 1)).first
  Period { first, last: first.year_month().last_day() }
}
