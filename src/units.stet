// The units that field stations use, and how they convert.

pub type Quantity = length | mass | crop_yield | temperature | proportion | area | speed | pressure

// A value in the quantity's base unit is `value * scale + offset`. Spellings are in the form that
// headings.key_of gives, with bars between them. A bushel is taken as wheat's 60 lb.
pub table Unit | symbol: Str | quantity: Quantity | spellings: Str | scale: F64
    | offset: F64 = 0.0 {
  mm         | "mm"       | :length      | "mm"                            | 0.001
  cm         | "cm"       | :length      | "cm"                            | 0.01
  metre      | "m"        | :length      | "m|metres|meters"               | 1.0
  inch       | "inches"   | :length      | "in|inch|inches"                | 0.0254
  foot       | "ft"       | :length      | "ft|feet"                       | 0.3048
  gram       | "g"        | :mass        | "g|grams"                       | 1.0
  kg         | "kg"       | :mass        | "kg"                            | 1000.0
  mg         | "mg"       | :mass        | "mg"                            | 0.001
  tonne      | "t"        | :mass        | "t|tonnes"                      | 1_000_000.0
  pound      | "lb"       | :mass        | "lb|lbs"                        | 453.592
  kg_ha      | "kg/ha"    | :crop_yield  | "kg ha|kgha"                    | 1.0
  t_ha       | "t/ha"     | :crop_yield  | "t ha|tha|mg ha|tonnes ha"      | 1000.0
  q_ha       | "q/ha"     | :crop_yield  | "q ha|dt ha"                    | 100.0
  g_m2       | "g/m2"     | :crop_yield  | "g m2|gm2|g m 2"                | 10.0
  lb_ac      | "lb/ac"    | :crop_yield  | "lb ac|lbs ac|lb acre|lbs acre" | 1.12085
  bu_ac      | "bu/ac"    | :crop_yield  | "bu ac|bu acre|bu a"            | 67.251
  celsius    | "°C"       | :temperature | "c|degc|deg c|celsius"          | 1.0
  fahrenheit | "°F"       | :temperature | "f|degf|deg f|fahrenheit"       | 0.555556 | -17.7778
  kelvin     | "K"        | :temperature | "kelvin|degk|deg k"             | 1.0      | -273.15
  percent    | "%"        | :proportion  | "%|pct|percent"                 | 0.01
  fraction   | "fraction" | :proportion  | "fraction|frac"                 | 1.0
  g_kg       | "g/kg"     | :proportion  | "g kg"                          | 0.001
  ppm        | "ppm"      | :proportion  | "ppm|mg kg"                     | 0.000001
  hectare    | "ha"       | :area        | "ha|hectares"                   | 10_000.0
  acre       | "ac"       | :area        | "ac|acres"                      | 4046.86
  m2         | "m2"       | :area        | "m2"                            | 1.0
  m_s        | "m/s"      | :speed       | "m s"                           | 1.0
  km_h       | "km/h"     | :speed       | "km h|kmh|kph"                  | 0.277778
  mph        | "mph"      | :speed       | "mph"                           | 0.44704
  kpa        | "kPa"      | :pressure    | "kpa"                           | 1000.0
  hpa        | "hPa"      | :pressure    | "hpa|mbar"                      | 100.0
}

const by_spelling: Map<Text, Unit> = index_spellings()

fn index_spellings() -> Map<Text, Unit> {
  var index = Map<Text, Unit>()
  for unit in Unit.all {
    for spelling in unit.spellings.split('|') { index[spelling] = unit }
  }

  index
}

// Also reads "kg per ha" and "kg ha 1", which is what's left of kg ha⁻¹.
pub fn named(key: Str) -> Unit? {
  plain = key.replace(" per ", " ")
  by_spelling.get(if plain.count(" ") == 2 { plain.trim_suffix(" 1") } else { plain })
}

pub fn convert(value: F64, from: Unit, to: Unit) -> F64 {
  require from.quantity == to.quantity

  (value * from.scale + from.offset - to.offset) / to.scale
}

// What a word in a heading suggests that the column measures.
pub table quantity_suggested_by(word: Str) -> Quantity? {
  "yield" or "yld" or "biomass" => :crop_yield
  "temp" or "temperature" or "tmin" or "tmax" or "tavg" or "tmean" or "tair" => :temperature
  "height" or "ht" or "length" or "depth" or "width" or "diameter" => :length
  "rain" or "rainfall" or "precip" or "precipitation" or "prcp" => :length
  "weight" or "wt" or "mass"    => :mass
  "moisture" or "protein" or "oil" or "humidity" or "rh" => :proportion
  "area"                        => :area
  "wind" or "speed"             => :speed
  "pressure"                    => :pressure
  else                          => none
}

expect named(each("kg ha", "kg per ha", "kg ha 1")) == :kg_ha
expect named(each("", "bags", "m 1")) is none
expect convert(212.0, :fahrenheit, :celsius).to_fixed(1) == "100.0"
expect convert(0.0, :celsius, :kelvin).to_fixed(2) == "273.15"
expect convert(5200.0, :kg_ha, :t_ha).to_fixed(1) == "5.2"
expect by_spelling.size == Unit.all.sum(unit => unit.spellings.count("|") + 1)
