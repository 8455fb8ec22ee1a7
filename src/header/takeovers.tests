import ../fixtures { survey_of }
import ../header { find }
import ./drawn { header_of }

test "a row of words isn't mistaken for the header" {
  expect header_of("variety,yield\nApollo,failed\nBrock,4.5\nCadenza,5\n") == "variety|yield"
  expect header_of("a,b,c\nnorth,oats,failed\nnorth,rye,4\nsouth,oats,5\n") == "a|b|c"
  expect header_of("a,b,c\nnorth,oats,failed\nsouth,rye,4\nnorth,rye,lost\neast,rye,5\n") == "a|b|c"
  expect header_of("a,b,c\nnorth,oats,NA\nsouth,rye,4\n") == "a|b|c"
  expect header_of("a,b,c\nw,x,1\nnorth,oats,hail, wind\nsouth,rye,4\neast,corn,5\n") == "a|b|c"
}

test "blank cells further down don't make a row of words the header" {
  rows = "A1,oats,yes\nA2,rye,yes\n\nB1,yield check,yes,spare\nB2,oats,no,4\nB3,,yes\n"
  expect find("bag,contents,checked\n{rows}").blocks
      .filter(block => block.delimiter == :comma)
      .map(block => block.header.line)
    == [1]
}

test "a short table keeps its header when the next table repeats a heading" {
  text = "plot,yld,grain yield\n1,4,5\n2,4,5\n3,4,5\n4,4,5\n\nplot,height\n1,80\n"
  expect survey_of([("a.csv", text)]).layouts[0].keys() == ["plot", "yld", "grain yield"]
}

test "a second table needs no blank line just above it" {
  between = each("", "\nYields\n", "\nYields,\n")
  text = "plot,oil\n1,40\n{between}plot,yield\n1,4\n2,5\n3,4\n4,5\n"
  expect survey_of([("a.csv", text[..])]).layouts[0].keys() == ["plot", "yield"]
}

// The first column, which the tables of one file often share.
table Label | title: Str | prefix: Str {
  plot      | "Plot"     | ""
  variety   | "Variety"  | "V"
  line      | "Line"     | "L"
}

type Trait = yld | mean | tkw | height

fn header_with(label: Label, traits: [Trait]) -> List<Text> {
  [copy label.title] + Set.of(traits).map(each_trait => "{each_trait.name}")
}

fn table_with(label: Label, traits: [Trait], rows: Int) -> Text {
  header = header_with(label, traits)
  lines = List.filled_by(rows, at => "{label.prefix}{at + 1}{",4.5".repeat(header.size - 1)}\n")
  "{header.join(",")}\n{lines.join("")}"
}

type Summaries = List<(Label, Trait)> where it.size <= 2
type RowCount = Int where 4 <= it <= 15

test "the largest of a file's tables decides its layout, and each header is remembered" (
  label: Label,
  rows: RowCount,
  above: Summaries,
  beneath: Summaries,
) {
  traits = [Trait.yld, :tkw].first_items(each(1, 2))
  summaries = (above + beneath).map(((own, measured)) => table_with(own, [measured], 1))
  texts = summaries[..above.size] + [table_with(label, traits, rows)] + summaries[above.size..]
  found = survey_of([("a.csv", texts.join(each("\n", "\nMore results\n"))[..])])

  expect found.layouts.map(layout => layout.columns.map(column => column.heading))
    == [header_with(label, traits)]
  for text in texts {
    keys = text.cut('\n').0.split(',').map(heading => heading.lower_ascii())
    expect found.files[0].headers.has(keys)
  }
}
