test "lines and fields are trimmed, and blanks and comments still count as lines" {
  expect parse("\u{feff}# a|b\r\n \t\r\n  # c\n\u{a0}station | North Farm |\ta b/* \r\n") == [
    Decision {
      line: 4,
      text: "station | North Farm |\ta b/*",
      ruling: :station("North Farm", Pattern("a b/*")),
    },
  ]
}

expect parse("").is_empty()

expect parse(
  "#\n{each("station", "station|A", "station|A|*|b", "Station|A|*", "site|A|*")}\n?"
) fails Refusal { line: 2, problem: :no_such_form }

expect parse(each("station| |*", "station|A|", "station|A|*|", "|")) fails Refusal {
  line: 1,
  problem: :empty_field,
}

expect parse(concat(["\nstation|", [0xc9], "lan|*"])) fails Refusal { line: 2, problem: :not_utf8 }

expect Pattern(each("*", "a/*", "*/b/*", "a*.csv", "**a/b/c.csv*")).matches("a/b/c.csv")
expect not Pattern(each("a", "b/*", "*.cs", "A/*", "?/*", "[a]/*", `\a/*`)).matches("a/b/c.csv")

table Sign  | text: Str {
  letter    | "é"
  slash     | "/"
  star      | "*"
  question  | "?"
  backslash | `\`
}

type Signs = List<Sign> where it.size <= 6

fn slowly_matches(pattern: [Sign], path: [Sign]) -> Bool {
  first = pattern.first() else return path.is_empty()
  if first != :star {
    return path.first() == first and slowly_matches(pattern[1..], path[1..])
  }

  slowly_matches(pattern[1..], path) or (path.size > 0 and slowly_matches(pattern, path[1..]))
}

test "a star stands for any text, and other signs for themselves" (pattern: Signs, path: Signs) {
  expect Pattern(pattern.map(sign => sign.text).join(""))
      .matches(path.map(sign => sign.text).join(""))
    == slowly_matches(pattern, path)
}
