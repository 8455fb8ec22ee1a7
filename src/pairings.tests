import ./fixtures {
  linked_to, needed_guesses, plots, renames_in, soil_tests, survey_of, survey_of_years,
  unused_lines,
}
import ./report
import ./survey { Survey }

test "different headings aren't stacked, even through a chain of renames" {
  found = survey_of(soil_tests, "different | soil_p_ppm | Avail soil K (ppm)\n")
  expect renames_in(found) == ["soil k ppm > avail soil k ppm"]
  text = report.render(found, false)
  expect text.contains("└─ L2 (2006)  added Soil K (ppm); removed Soil P (ppm)\n")
  expect text.ends_with("""
    =========
    L3 + L4 (2 files): can be stacked on all columns
    L1 + L2 + L3 + L4 (4 files): can be stacked on Plot, pH

    """)
}

test "a different line settles a tie" {
  texts: List<Text> = ["yield,plot\n4,1\n5,2\n", "plot,yield a,yield b\n1,4,4\n2,5,5\n"]
  expect renames_in(survey_of_years(texts, "different|yield a|yield")) == ["yield > yield b"]
}

test "different headings get no warning, though they differ only in their units" {
  texts = [plots("N (%)", 2.0), plots("N (kg/ha)", 90.0)]
  expect survey_of_years(texts).warnings.size == 1
  expect survey_of_years(texts, "different|N (%)|N (kg/ha)").warnings.is_empty()
}

test "a different line is unused only if a heading is in no layout" {
  found = survey_of(
    soil_tests + [("cut.csv", "Plot,Sand\n1,2\n\u{0}")],
    "different|Plot|pH\ndifferent|Plot|Sand\ndifferent|Silt|pH",
  )

  expect unused_lines(found) == [2, 3]
}

test "same lines are renames whatever the evidence, in their lines' order" {
  found = survey_of(
    [
      ("Ames/2005.csv", "Plot,Variety,Yld\n1,Apollo,5200\n2,Brock,5400\n3,Cadenza,5300\n"),
      ("Kiel/2006.csv", "Parzelle,Sorte,Ertrag\n1,Akteur,5.3\n2,Bussard,5.5\n3,Cubus,5.1\n"),
    ],
    """
      # Kiel writes in German
      same | Ertrag | yld

      same|Plot|Parzelle
        same | Variety | Sotre
      same | Variety | Sorte
      """,
  )

  expect report.render(found, false) == """
    2 files: 2 in 2 layouts, 0 unassigned

    Family tree
    ===========
    L1 (2005)  Plot | Variety | Yld
    └─ L2 (2006)  renamed Plot → Parzelle; renamed Variety → Sorte; renamed Yld → Ertrag

    Layouts
    =======
    L1  Plot | Variety | Yld
        Ames: 1 file, 2005
    L2  Parzelle | Sorte | Ertrag
        Kiel: 1 file, 2006

    Apparent renames
    ================
    Yld → Ertrag (confirmed, L1 to L2)
        decided on line 2
    Plot → Parzelle (confirmed, L1 to L2)
        decided on line 4
    Variety → Sorte (confirmed, L1 to L2)
        decided on line 6

    Unit warnings
    =============
    W1  Yld / Ertrag seems to have changed units
        values near 5300
            Ames: 1 file, 2005
        values near 5.3, 1000 times smaller, as if in t/ha rather than kg/ha
            Kiel: 1 file, 2006

    Combining
    =========
    L1 + L2 (2 files): can be stacked on all columns
        but first settle the units of Yld / Ertrag (W1)

    Unused decisions
    ================
    line 5: same | Variety | Sotre

    """
}

test "a guess gives way to a same line, and doesn't stand in the way of the next best" {
  texts: List<Text> = ["yield,plot,yld\n4,1,4\n5,2,5\n", "plot,yield a,yield b\n1,4,4\n2,5,5\n"]
  expect renames_in(survey_of_years(texts)) == ["yld > yield a", "yield > yield b"]
  expect renames_in(survey_of_years(texts, "same|yld|yield b"))
    == ["yld > yield b", "yield > yield a"]
}

test "a confirmed rename helps to relate two layouts" {
  texts: List<Text> = ["plot,yld,a,b\n1,4,1,90\n2,5,1,90\n", "plot,yield,c,d\n1,4,x,x\n2,5,y,y\n"]
  expect renames_in(survey_of_years(texts)).is_empty()
  expect renames_in(survey_of_years(texts, "same|a|c")) == ["a > c", "yld > yield"]
}

test "a confirmed rename needs no confirming" {
  found = survey_of(soil_tests, "same|Soil P (ppm)|{each("Soil K (ppm)", "Avail soil K (ppm)")}")
  expect found.renames.size == 2 and found.combinations.size == 3
  expect found.combinations.all(set => set.to_confirm.is_empty())
}

test "any header that rules out a rename refuses a same line" {
  witness =
    each("Soil P ppm,Soil K ppm\n1,2\n\u{0}", "a,b\n1,2\n3,4\n\nSoil P ppm,Soil K ppm\n3,4\n")
  expect survey_of(
    soil_tests + [("x.csv", witness)],
    "same|Soil P (ppm)|Soil K (ppm)",
  ) fails Refusal { line: 1, problem: :side_by_side("x.csv") }
}

type Heading = yld | yield | ertrag | rendement | oogst

data Line { is_same: Bool, a: Heading, b: Heading } where a != b

fn Line.pair(self) -> (Text, Text) { (@a.name, @b.name) }

fn Line.text(self) -> Text {
  "{if @is_same { "same" } else { "different" }}|{@a.name}|{@b.name}"
}

fn are_linked(a: Heading, b: Heading, pairs: [(Text, Text)]) -> Bool {
  linked_to(a.name, pairs).has(b.name)
}

// Each table has one heading, or two side by side.
data Drawn { first: Heading, second: Heading? } where second != first

fn Drawn.text(self) -> Text {
  (name, value) = if @second is some(own) { (",{own.name}", ",5") } else { ("", "") }
  "plot,height,{@first.name}{name}\n1,900,5{value}\n2,900,5{value}\n"
}

fn is_used(line: Line, drawn: [Drawn]) -> Bool {
  [line.a, line.b].all(heading => drawn.any(own => own.first == heading or own.second == heading))
}

fn first_refusal(lines: [Line], drawn: [Drawn]) -> Refusal? {
  var pairs = List<(Text, Text)>()
  for at, line in lines {
    if line.is_same and is_used(line, drawn) { pairs.push(line.pair()) }
    for year, own in drawn {
      if own.second is some(second) and are_linked(own.first, second, pairs) {
        return Refusal { line: at + 1, problem: :side_by_side("Ames/{2000 + year}.csv") }
      }
    }

    if lines.find_where(own => not own.is_same and are_linked(own.a, own.b, pairs)) is some(other) {
      return Refusal { line: at + 1, problem: :kept_apart(other + 1) }
    }
  }

  none
}

type Lines = List<Line> where it.size <= 5
type Tables = List<Drawn> where it.size <= 6

test "each line is obeyed, unused or refused" (lines: Lines, drawn: Tables) {
  texts = drawn.map(own => own.text())
  decided = lines.map(line => line.text()).join("\n")
  found = survey_of_years(texts, decided) catch refusal {
    expect first_refusal(lines, drawn) == refusal
    return
  }

  expect first_refusal(lines, drawn) is none
  pairs = found.renames.map(rename => (copy rename.from, copy rename.to))
  var confirmed = List<Int?>()
  for at, line in lines {
    expect unused_lines(found).has(at + 1) == not is_used(line, drawn)
    is_confirmed = line.is_same and is_used(line, drawn)
    expect are_linked(line.a, line.b, pairs) == is_confirmed
    if is_confirmed { confirmed.push(at + 1) }
  }

  expect found.renames[..confirmed.size].map(rename => rename.decided_on) == confirmed
  for own in drawn {
    if own.second is some(second) { expect not are_linked(own.first, second, pairs) }
  }

  for set in found.combinations { expect set.to_confirm == needed_guesses(set, found) }

  // Unused lines have no effect.
  used = lines.map(line => if is_used(line, drawn) { line.text() } else { "" }).join("\n")
  expect report.render(Survey { ..found, unused: [] }, true)
    == report.render(survey_of_years(texts, used), true)
}
