import ./fixtures { survey_of }
import ./report

test "layouts descend from their closest elder, and other subjects start their own family" {
  found = survey_of([
    ("2000.csv", "date,plot,yield\n,1,4\n"),
    ("2001.csv", "date,plot,ph\n,1,70\n"),
    ("2002.csv", "date,plot,yield,moisture\n,1,4,12\n"),
    ("2003.csv", "plot,date,yield\n1,,4\n"),
    ("2004.csv", "plot,yield,moisture,lodged\n1,4,12,no\n"),
  ])

  expect families(found.descents) == [[0, 2, 3, 4], [1]]
  expect report.render(found, false).contains("""
    L1 (2000)  date | plot | yield
    ├─ L3 (2002)  added moisture
    │  └─ L5 (2004)  added lodged; removed date
    └─ L4 (2003)  reordered

    L2 (2001)  date | plot | ph

    """)
}

table Heading | text: Str {
  plot        | "plot"
  yield_      | "yield"
  yld         | "yld"
  grain       | "grain yield"
  ph          | "ph"
}

test "a descent's changes turn the parent's columns into the child's" (
  headers: List<List<Heading>>,
) {
  texts = headers.map(header => {
    names = ["year"] + header.first_items(4).map(heading => heading.text)
    "{names.join(",")}\n{names.map(_ => "1").join(",")}\n"
  })

  found = survey_of(texts.map(text => ("a.csv", text[..])))
  for child, descent in found.descents {
    change = descent else continue
    new_names = Map.of_pairs(change.renamed)
    kept = found.layouts[change.parent].keys()
      .filter(key => not change.removed.has(key))
      .map(key => new_names.get(key) else key)
    keys = found.layouts[child].keys()
    expect change.parent < child
    expect (kept + change.added).sorted() == keys.sorted()
    expect change.is_reordered == (kept != keys.filter(key => not change.added.has(key)))
  }
}

test "a blank heading is shown as (unnamed), and a repeated one is known by its order" {
  found = survey_of([
    ("Ames/2005.csv", ",Rain,Flag,Temp,Flag\n1,4,a,19,a\n2,5,b,20,b\n"),
    ("Ames/2006.csv", ",Temp,Flag,Rain\n1,19,a,4\n2,20,b,5\n"),
  ])

  expect report.render(found, false) == """
    2 files: 2 in 2 layouts, 0 unassigned

    Family tree
    ===========
    L1 (2005)  (unnamed) | Rain | Flag | Temp | flag (2)
    └─ L2 (2006)  removed flag (2); reordered

    Layouts
    =======
    L1  (unnamed) | Rain | Flag | Temp | flag (2)
        Ames: 1 file, 2005
    L2  (unnamed) | Temp | Flag | Rain
        Ames: 1 file, 2006

    Combining
    =========
    L1 + L2 (2 files): can be stacked on (unnamed), Temp, Flag, Rain

    """
}
