import random

fn row(cell: Str) -> Row { rows("a.csv", "x,note\n{cell},n\n", ["x"])[0] }

test "reads a file as a spreadsheet saves it" {
  found = rows("a.csv", "\u{feff}Note, X \r\n\"a, b\", 7 \r\n,\r\n\r\nc,8\r\n", ["x"])
  expect found.map(each_row => (each_row.line, each_row.number("x", 0, 9))) == [(2, 7), (5, 8)]
}

expect rows("a.csv", each("", "y\n1\n"), ["x"]) fails Mistake {
  file: "a.csv",
  line: 1,
  message: "there's no column named x",
}

expect rows("a.csv", "x,y\n1,2\n3\n", ["x"]) fails Mistake { line: 3, .. }

// Writes a file whose lines are numbered in the column x, between two columns of notes. Returns
// whether it was read.
fn check_no_row_is_lost(seed: u32) -> Bool {
  var rng = random.new(seed), text = ""
  notes = ["", "", "", "", `""`, `"a, ""b"""`, `"`, `"`, `"a`, `b"`]
  ending = ["\n", "\r\n", "\r"][rng.below(3)]
  line_count = rng.between(2, 4)
  for line in 1..=line_count {
    [before, after] = List.filled_by(2, _ => notes[rng.below(notes.size)]) else panic("two")
    text.add(if line == 1 { "{before},x,{after}\n" } else { "{before},{line},{after}{ending}" })
  }

  found = rows("a.csv", text, ["x"]) catch _ { return false }
  expect found.map(each_row => "{each_row.line}: {each_row.cell("x")}")
    == List.filled_by(line_count - 1, at => "{at + 2}: {at + 2}")
  true
}

test "whatever its notes hold, every row of a file is read, or the file is refused" {
  seeds = List.filled_by(5000, seed => u32(seed))

  // Both answers have to be common, or this shows little.
  expect 100 <= seeds.count(seed => check_no_row_is_lost(seed)) <= 4900
}

test "a line break in any heading or cell is refused at the line where it starts" {
  var cells = [["x", "note"], ["1", "a"], ["", ""]].map(pair => pair.map(cell => "{cell}"))
  (at, column) = (each(0..3), each(0..2))

  // The quote may also be closed in the wrong column, by one that opens another cell, or never.
  closing = each(`"`, `",more`, `"a, b"`, "")
  cells[at][column] = "\"{cells[at][column]}{each("\n", "\r\n", "\r")}{closing}"

  // A blank line comes before each row.
  text = cells.map(pair => "\n{pair.join(",")}\n").join("")
  _ = rows("a.csv", text, ["x"]) catch mistake {
    expect mistake.line == 2 * at + 2 and mistake.message.contains("stray quotation mark")
    return
  }

  panic("the file was read")
}

expect row("$412.5").price("x") == 412.50
expect row(each("-1", "1.005", "1000000.01", "", "free")).price("x") fails Mistake { line: 2, .. }

expect row("10").number("x", 0, 9) fails Mistake {
  message: "x should be a whole number from 0 to 9, but is \"10\"",
  ..,
}

expect row("ᐃᖃᓗᐃᑦ").name("x") == "ᐃᖃᓗᐃᑦ"
expect row(each(" ", "a\u{1b}[2J")).name("x") fails Mistake { .. }
expect row("\"a\nb\"") fails Mistake { line: 2, .. }

expect rows("a.csv", "first,last\n1970-01-02,1970-01-03", [])[0].span()
  == Span { first: 1, last: 2 }

expect rows("a.csv", "first,last\n1970-01-03,1970-01-02", [])[0].span() fails Mistake {
  message: "last is before first",
  ..,
}
