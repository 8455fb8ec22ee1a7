import json
import ./export
import ./fixtures { plots, survey_at, survey_of, survey_of_years }
import ./report

test "layouts combine whole, or on what they share, once their units agree" {
  found = survey_of([
    ("Ames/2000.csv", "plot,yld,oil\n1,4500,40\n2,5000,42\n"),
    ("Ames/2001.csv", "oil,plot,yield\n40,1,4500\n42,2,5000\n"),
    ("Ames/2002.csv", "plot,yield,height\n1,4.5,80\n2,5.0,90\n"),
    ("Ames/2003.csv", "day,rain\n1,0\n"),
  ])

  expect report.render(found, false).contains("""
    Combining
    =========
    L1 + L2 (2 files): can be stacked on all columns
    L1 + L2 + L3 (3 files): can be stacked on plot, yield
        but first settle the units of yld / yield (W1)

    """)
}

test "even one layout's files can't be stacked across a change of units" {
  found = survey_of([("2000.csv", plots("yield", 5000.0)), ("2001.csv", plots("yield", 5.0))])
  expect found.combinations
    == [Combination { layouts: [0], columns: ["plot", "yield"], is_whole: true, warnings: [0] }]
}

test "a change of units in a column that's left out doesn't stand in the way" {
  found = survey_of([
    ("2000.csv", "plot,oil,yield\n1,40,4500\n2,42,5000\n"),
    ("2001.csv", "plot,oil,yield\n1,40,4.5\n2,42,5.0\n"),
    ("2002.csv", "plot,oil\n1,40\n2,42\n"),
  ])

  expect found.combinations.map(set => (set.layouts, set.warnings)) == [([0], [0]), ([0, 1], [])]
}

// Each table has a heading, and is in tonnes or in kilograms.
test "tonnes and kilograms are never stacked without a warning" (tables: List<(Bool, Bool)>) {
  texts = tables.map(((is_short, is_tonnes)) => {
    plots(if is_short { "yld" } else { "yield" }, if is_tonnes { 5.0 } else { 5000.0 })
  })

  found = survey_of_years(texts)
  for set in found.combinations {
    files = set.layouts.flat_map(at => found.layouts[at].files)
    kinds = Set.of(files.map(at => tables[at].1))
    expect set.warnings.is_empty() == (kinds.size == 1)
  }
}

test "one station's change of units stands between it and the other stations" {
  found = survey_of([
    ("Ames/2000.csv", plots("height", 90.0).replace("plot", "entry")),
    ("Ames/2001.csv", plots("height", 92.0).replace("plot", "entry")),
    ("Ames/2002.csv", plots("height", 36.0)),
    ("Ames/2003.csv", plots("height", 35.0)),
    ("Boone/2004.csv", plots("height", 50.0)),
    ("Clay/2004.csv", plots("height", 68.0)),
  ])

  expect found.warnings.map(warning => warning.station) == ["Ames"]
  plot_files = Set.of(found.layouts[1].files)
  expect divides(found.warnings[0], plot_files)
  expect not divides(found.warnings[0], Set.of(found.layouts[0].files))
}

test "a change of units elsewhere doesn't hide one at a single station" {
  found = survey_of([
    ("Ames/2000.csv", plots("height", 90.0)),
    ("Ames/2001.csv", plots("height", 92.0)),
    ("Ames/2002.csv", plots("height", 36.0)),
    ("Ames/2003.csv", plots("height", 35.0)),
    ("Boone/2004.csv", plots("height", 50.0)),
    ("Clay/2004.csv", plots("height", 68.0)),
    ("Dale/2005.csv", "plot,height,notes\n,{each("", "mm")},\n1,880,\n2,900,\n"),
  ])

  expect found.warnings.map(warning => (warning.station, warning.sides.map(side => side.files)))
    == [(none, [[0, 1, 2, 3, 4, 5], [6]]), ("Ames", [[0, 1], [2, 3]])]
  expect found.combinations.map(set => (set.layouts, set.warnings))
    == [([0], [1]), ([0, 1], [0, 1])]
}

test "columns are spelled as in their own family" {
  found = survey_of([
    ("2000.csv", "PLOT,PH\n1,7\n"),
    ("2001.csv", "Plot,Oil\n1,40\n"),
    ("2002.csv", "Plot,Oil,Height\n1,40,90\n"),
  ])

  expect report.render(found, false).contains("L2 + L3 (2 files): can be stacked on Plot, Oil\n")
}

type Station = ames | boone | clay

table Season | factor: F64 {
  poor       | 0.8
  usual      | 1.0
  good       | 1.25
}

// A measurement is in a small unit or in one that's a thousand times larger, and may not say which.
data Measured { is_large_unit: Bool, is_labeled: Bool, season: Season }

fn Measured.label(self, small: Str, large: Str) -> Text {
  if not @is_labeled { "" } else if @is_large_unit { "{large}" } else { "{small}" }
}

fn Measured.value(self, usual: F64) -> F64 {
  usual * @season.factor / if @is_large_unit { 1000.0 } else { 1.0 }
}

data Trial { station: Station, crop: Measured, height: Measured?, has_notes: Bool }

fn Trial.text(self) -> Text {
  var lines = ["plot,yield", "no.,{@crop.label("kg/ha", "t/ha")}"].map(line => "{line}")
  for row in 0..3 {
    lines.push("{row + 1},{@crop.value(4800.0 + 200.0 * F64(row))}")
  }

  if @height is some(height) {
    lines[0].add(",height")
    lines[1].add(",{height.label("mm", "m")}")
    for row in 0..3 {
      lines[2 + row].add(",{height.value(880.0 + 20.0 * F64(row))}")
    }
  }

  if @has_notes { lines[0].add(",notes") }
  "{lines.join("\n")}\n"
}

// Returns the columns that each piece of printed advice says to settle first.
fn to_settle_in_report(text: Str) -> List<List<Text>> {
  var advice = List<List<Text>>()
  for line in text.lines() {
    if line.contains("can be stacked on") { advice.push([]) }
    if line.strip_prefix("    but first settle the units of ") is some(rest) {
      advice[advice.size - 1].push(rest.cut(' ').0)
    }
  }

  advice.map(columns => columns.sorted())
}

data Printed is json.Json { warnings: List<PrintedWarning>, combinations: List<PrintedAdvice> }
data PrintedWarning { label: Text, columns: List<Text> }
data PrintedAdvice { warnings: List<Text> }

fn to_settle_in_json(text: Str) -> List<List<Text>> {
  printed = json.decode<Printed>(text)
  printed.combinations.map(advice => {
    named = printed.warnings.filter(warning => advice.warnings.has(warning.label))
    named.flat_map(warning => warning.columns).sorted()
  })
}

test "the printed advice says to settle just the stacked columns whose units differ" (
  trials: List<Trial>,
) {
  texts = trials.map(trial => trial.text())
  paths = List.filled_by(trials.size, at => "{trials[at].station.name}/{2000 + at}.csv")
  found = survey_at(paths, texts)
  expect found.layouts.sum(layout => layout.files.size) == trials.size
  expect found.combinations.is_empty() == (trials.size < 2)

  mixed = found.combinations.map(set => {
    stacked = set.layouts
      .flat_map(at => found.layouts[at].files)
      .map(at => trials[paths.find(found.files[at].path) else panic("unknown")])
    heights = stacked.filter_map(trial => trial.height?.is_large_unit)
    var columns = List<Text>()
    if heights.size == stacked.size and Set.of(heights).size > 1 { columns.push("height") }
    if Set.of(stacked.map(trial => trial.crop.is_large_unit)).size > 1 { columns.push("yield") }
    columns
  })

  expect to_settle_in_report(report.render(found, false)) == mixed
  expect to_settle_in_json(export.render(found)) == mixed
}

test "units needn't be settled for a column that isn't stacked" {
  found = survey_of([
    ("2000.csv", "Plot,Height,temperature\n,cm,'\n1,80,NA\n"),
    ("2001.csv", "Plot,Height,temperature (Mg/ha)\n,cm,\n1,80,NA\n"),
    ("2002.csv", "Plot,Height,temperature\n,cm,knots\n1,80,NA\n"),
  ])

  expect found.combinations.map(set => (set.columns, set.warnings))
    == [(["plot", "height", "temperature"], [0]), (["plot", "height"], [])]
}
