// What the tests draw headings with marks from.

pub table Mark  | text: Str {
  asterisk      | "*"
  dagger        | "†"
  double_dagger | "‡"
  question      | "?"
  exclamation   | "!"
}

// A heading, with a tilde at each place where marks may stand, and one that replaces it.
pub table Heading | earlier: Str                 | later: Str {
  plain           | "~Yld~"                      | "Grain yield"
  two_words       | "Grain~ yield~"              | "Yld"
  known           | "Height~ (cm~)~"             | "Height (m)"
  divided         | "~N rate~ (kg N/ha~)~"       | "N rate (lb N/ac)"
  exponent        | "Sun (MJ m-2~)~"             | "Sun (W m-2)"
  word            | "~Wind~ (knots)~"            | "Wind (m/s)"
  degrees         | "Canopy~ (°F~)~"             | "Canopy (°C)"
  serial          | "Canopy °F~ (S/N: 7)~"       | "Canopy °C (S/N: 8)"
  symbol          | "Soil~ Mg~"                  | "Soil magnesium"
  date            | "Sowing date~ (dd/mm/yyyy)~" | "Sowing date (mm/dd/yyyy)"
}

pub type Marks = List<Mark> where it.size <= 2

// Returns the heading with these marks at one of its places.
pub fn Heading.marked(self, marks: [Mark], place: u8) -> Text {
  var parts = @earlier.split('~').map(part => "{part}")
  parts[Int(place) % (parts.size - 1)].add(marks.map(mark => mark.text).join(""))
  parts.join("")
}
