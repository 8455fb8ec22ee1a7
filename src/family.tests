import ./fixtures { survey_of }
import ./report

test "layouts descend from their closest elder, and other subjects start their own family" {
  found = survey_of([
    ("2000.csv", "date,plot,yield\n,1,4\n"),
    ("2001.csv", "date,plot,ph\n,1,70\n"),
    ("2002.csv", "date,plot,yield,moisture\n,1,4,12\n"),
    ("2003.csv", "plot,date,yield\n1,,4\n"),
    ("2004.csv", "plot,yield,moisture,lodged\n1,4,12,no\n"),
  ])

  expect families(found.descents) == [[0, 2, 3, 4], [1]]
  expect report.render(found, false).contains("""
    L1 (2000)  date | plot | yield
    ├─ L3 (2002)  added moisture
    │  └─ L5 (2004)  added lodged; removed date
    └─ L4 (2003)  reordered

    L2 (2001)  date | plot | ph

    """)
}

table Heading | text: Str {
  plot        | "plot"
  yield_      | "yield"
  yld         | "yld"
  grain       | "grain yield"
  ph          | "ph"
}

test "a descent's changes turn the parent's columns into the child's" (
  headers: List<List<Heading>>,
) {
  texts = headers.map(header => {
    names = ["year"] + header.first_items(4).map(heading => heading.text)
    "{names.join(",")}\n{names.map(_ => "1").join(",")}\n"
  })

  found = survey_of(texts.map(text => ("a.csv", text[..])))
  for child, descent in found.descents {
    change = descent else continue
    new_names = Map.of_pairs(change.renamed)
    kept = found.layouts[change.parent].keys()
      .filter(key => not change.removed.has(key))
      .map(key => new_names.get(key) else key)
    keys = found.layouts[child].keys()
    expect change.parent < child
    expect (kept + change.added).sorted() == keys.sorted()
    expect change.is_reordered == (kept != keys.filter(key => not change.added.has(key)))
  }
}
