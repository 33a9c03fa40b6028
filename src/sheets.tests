fn row(cell: Str) -> Row { rows("a.csv", "x,note\n{cell},n\n", ["x"])[0] }

test "reads a file as a spreadsheet saves it" {
  found = rows("a.csv", "\u{feff}Note, X \r\n\"a, b\", 7 \r\n,\r\n\r\nc,8\r\n", ["x"])
  expect found.map(each_row => (each_row.line, each_row.number("x", 0, 9))) == [(2, 7), (5, 8)]
}

expect rows("a.csv", each("", "y\n1\n"), ["x"]) fails Mistake {
  file: "a.csv",
  line: 1,
  message: "there's no column named x",
}

expect rows("a.csv", "x,y\n1,2\n3\n", ["x"]) fails Mistake { line: 3, .. }

expect row("$412.5").price("x") == 412.50
expect row(each("-1", "1.005", "1000000.01", "", "free")).price("x") fails Mistake { line: 2, .. }

expect row("10").number("x", 0, 9) fails Mistake {
  message: "x should be a whole number from 0 to 9, but is \"10\"",
  ..,
}

expect row("ᐃᖃᓗᐃᑦ").name("x") == "ᐃᖃᓗᐃᑦ"
expect row(each(" ", "a\u{1b}[2J", "\"a\nb\"")).name("x") fails Mistake { .. }

expect rows("a.csv", "first,last\n1970-01-02,1970-01-03", [])[0].span()
  == Span { first: 1, last: 2 }

expect rows("a.csv", "first,last\n1970-01-03,1970-01-02", [])[0].span() fails Mistake {
  message: "last is before first",
  ..,
}
