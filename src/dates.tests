fn show(period: Period?) -> Text {
  if period is some(known) { "{known.first}/{known.last}" } else { "none" }
}

test "the usual ways to write a day" {
  text = each(
    "2004-03-17",
    "2004/3/17",
    "2004-03-17T09:30:00Z",
    "2004-03-17 9:30",
    "17/03/2004",
    "17.3.04",
    "17-Mar-04",
    "17 March 2004",
    "Mar 17, 2004",
    "17MAR2004",
  )
  expect show(parse(text, :day_first)) == "2004-03-17/2004-03-17"
}

test "numbers, codes and placeholders aren't dates" {
  text =
    each("", "2004", "2004.03", "1.2.3", "A-1-12", "30/02/2004", "1900-01-01", "May", "1-2-03-4")
  expect parse(text, each(Order.all)) is none
}

expect show(parse(each("2004-06", "June 2004"), :day_first)) == "2004-06-01/2004-06-30"

test "a column's other dates settle whether the day or the month is first" {
  expect show(cover(parse_column(["03/04/2005", "13/04/2005"]))) == "2005-04-03/2005-04-13"
  expect show(cover(parse_column(["03/04/2005", "03/14/2005"]))) == "2005-03-04/2005-03-14"
  expect show(cover(parse_column(["03/04/2005"]))) == "2005-03-04/2005-04-03"
}

test "dates are found in names" {
  expect show(find_in("wheat_2004.csv")) == "2004-01-01/2004-12-31"
  expect show(find_in("2004-2006 é")) == "2004-01-01/2006-12-31"
  expect show(find_in(each("w20040317.txt", "w_2004_03_17.txt"))) == "2004-03-17/2004-03-17"
  expect find_in("plot0042_120045.csv") is none
}

expect find_in("2004-2006")?.text() == "2004 to 2006"
expect find_in("2004-03-17")?.text() == "2004-03"

test "a date is found after any text" (text: Text, order: Order) {
  _ = parse(text, order)
  period = find_in("{text} 2004") else panic("the year wasn't found")
  expect period.first.year <= 2004 <= period.last.year
}
