// Whole surveys of files that have more than one header, or a header that's hard to tell.
import ./fixtures { survey_of }

const before = "plot,yld,oil\n1,4.5,40\n2,5.0,41\n"
const after = "plot,grain yield,oil\n1,4.6,40\n2,5.1,41\n"

// Whether yld is found to have become grain yield, in an archive that also has this text.
fn is_renamed_beside(text: Str) -> Bool {
  found = survey_of([("Ames/2004.csv", before), ("Ames/2005.csv", after), ("Boone/x.txt", text)])
  found.lineages.id("yld") == found.lineages.id("grain yield")
}

test "a short table keeps its header when the next table repeats a heading" {
  text = "plot,yld,grain yield\n1,4,5\n2,4,5\n3,4,5\n4,4,5\n\nplot,height\n1,80\n"
  expect survey_of([("a.csv", text)]).layouts[0].keys() == ["plot", "yld", "grain yield"]
  expect not is_renamed_beside(text)
}
