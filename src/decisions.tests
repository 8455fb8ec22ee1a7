fn decisions_in(bytes: [u8]) -> List<Decision> { parse(bytes, Set()) }

test "lines and fields are trimmed, and blanks and comments still count as lines" {
  expect decisions_in("\u{feff}# a|b\r\n \t\r\n  # c\n\u{a0}station | North Farm |\ta b/* \r\n")
    == [
      Decision {
        line: 4,
        text: "station | North Farm |\ta b/*",
        ruling: :station("North Farm", Pattern("a b/*")),
      },
    ]
}

expect decisions_in("").is_empty()

expect decisions_in(
  "#\n{each("station", "station|A", "station|A|*|b", "Station|A|*", "site|A|*")}\n?"
) fails Refusal { line: 2, problem: :no_such_form }

expect decisions_in(
  "# checked\nsame | Yld | GY\n{each("unit | GY | kg/ha", "same|A", "different|A|B|C")}"
) fails Refusal { line: 3, problem: :no_such_form }

expect decisions_in(each("station| |*", "station|A|", "station|A|*|", "|")) fails Refusal {
  line: 1,
  problem: :empty_field,
}

expect decisions_in("skip | working copy | * copy.csv")[0].ruling
  == :skip("working copy", Pattern("* copy.csv"))

expect decisions_in(each("skip", "skip|*.bak", "skip|a|b|*", "Skip|draft|*")) fails Refusal {
  line: 1,
  problem: :no_such_form,
}

expect decisions_in("skip|backup|*.bak\n{each("skip| |*.csv", "skip|draft|")}\n") fails Refusal {
  line: 2,
  problem: :empty_field,
}

expect decisions_in(concat(["\nstation|", [0xc9], "lan|*"])) fails Refusal {
  line: 2,
  problem: :not_utf8,
}

expect decisions_in("{each("same", "different")}|Yield (t/ha)|yield_t_ha") fails Refusal {
  line: 1,
  problem: :one_heading_twice,
}

test "a repeated or blank heading is named as it's shown, if a table has it" {
  (heading, shown, usual) = each(
    ("Flag (2)", "flag (2)", "flag 2"),
    ("(unnamed)", "(unnamed)", "unnamed"),
    ("(unnamed) (2)", "(unnamed) (2)", "unnamed 2"),
  )

  line = "different|{heading}|QC"
  expect parse(line, Set.of([copy shown]))[0].ruling == :different(shown, "qc")
  expect decisions_in(line)[0].ruling == :different(usual, "qc")
}

expect Pattern(each("*", "a/*", "*/b/*", "a*.csv", "**a/b/c.csv*")).matches("a/b/c.csv")
expect not Pattern(each("a", "b/*", "*.cs", "A/*", "?/*", "[a]/*", `\a/*`)).matches("a/b/c.csv")

table Sign  | text: Str {
  letter    | "é"
  slash     | "/"
  star      | "*"
  question  | "?"
  backslash | `\`
}

type Signs = List<Sign> where it.size <= 6

fn slowly_matches(pattern: [Sign], path: [Sign]) -> Bool {
  first = pattern.first() else return path.is_empty()
  if first != :star {
    return path.first() == first and slowly_matches(pattern[1..], path[1..])
  }

  slowly_matches(pattern[1..], path) or (path.size > 0 and slowly_matches(pattern, path[1..]))
}

test "a star stands for any text, and other signs for themselves" (pattern: Signs, path: Signs) {
  expect Pattern(pattern.map(sign => sign.text).join(""))
      .matches(path.map(sign => sign.text).join(""))
    == slowly_matches(pattern, path)
}
