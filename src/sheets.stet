// Reads a CSV file's cells as the values that they stand for, and says where a mistake is.
import csv
import unicode
import ./board { Money, Price, highest_price }
import ./dates { Day, Minute, Span }

pub data Mistake { file: Text, line: Int, message: Text }

Mistake is Shown {
  fn text(self) -> Text { "{@file}, line {@line}: {@message}" }
}

pub type Row { file: Text, pub readonly line: Int, cells: Map<Text, Text> }

// Every one of `columns` has to be there, even one whose cells may be blank, so that a misspelled
// heading can't hide what's under it. Other columns are for people, and are ignored.
pub fn rows(file: Str, text: Str, columns: [Str]) -> List<Row> fails Mistake {
  refuse_line_breaks(file, text)
  var found = List<Row>()
  {
    var reader = csv.named_reader(text, ',')
    reader.rename_columns(name => name.trim().lower_ascii())
    for column in columns {
      if not reader.names.has(column) {
        fail Mistake { file, line: 1, message: "there's no column named {column}" }
      }
    }

    while reader.next() {
      if reader.row.all(cell => cell.is_blank()) { continue }
      var cells = Map<Text, Text>()
      for at, name in reader.names { cells[name] = unicode.trim(reader.row[at]) }
      found.push(Row { file, line: reader.line, cells })
    }
  } catch csv.ParseError(e) {
    fail Mistake { file, line: e.line, message: "{e.kind.message()}" }
  }

  found
}

// CSV lets a quoted cell run over several lines, so two ditto marks would hide the rows between
// them. This reads each line by itself, and leaves its other faults for `rows` to find.
fn refuse_line_breaks(file: Str, text: Str) fails Mistake {
  for at, line in text.lines() {
    // A carriage return alone is a line break too.
    _ = csv.rows(line.cut('\r').0, ',') catch csv.ParseError(e) {
      if e.kind is not :unclosed_quote { continue }
      fail Mistake {
        file,
        line: at + 1,
        message: "a quote isn't closed on this line, and no heading or cell may hold a line break. "
          + "Look for a stray quotation mark",
      }
    }
  }
}

pub fn Row.mistake(self, message: Str) -> Mistake { Mistake { file: @file, line: @line, message } }

pub fn Row.cell(self, column: Str) -> Str {
  @cells.get(column) else panic("only the columns that were given to `rows` are read")
}

pub fn Row.expected(self, column: Str, what: Str) -> Mistake {
  @mistake("{column} should be {what}, but is \"{@cell(column)}\"")
}

pub fn Row.name(self, column: Str) -> Str {
  name = @cell(column)
  if name.is_empty() { fail @mistake("{column} is blank") }
  if name.chars.any(char => char.is_unsafe_to_print()) {
    fail @mistake("{column} has a line break or a control character in it")
  }

  name
}

pub fn Row.number(self, column: Str, low: Int, high: Int) -> Int {
  claim if succeeds { low <= result <= high }

  if @cell(column).to_int() is some(number) and low <= number <= high { return number }
  fail @expected(column, "a whole number from {low} to {high}")
}

pub fn Row.price(self, column: Str) -> Price { @dollars(column, highest_price) }

pub fn Row.dollars(self, column: Str, most: Money) -> Money {
  if Money.read(@cell(column).trim_prefix("$")) is some(amount) and 0 <= amount <= most {
    return amount
  }

  fail @expected(column, "dollars from 0 to {most.text().without_trailing_zeros()}, such as 412.50")
}

pub fn Row.minute(self, column: Str) -> Minute {
  dates.parse_minute(@cell(column)) else fail @expected(column, "a 24-hour time, such as 14:05")
}

pub fn Row.day(self, column: Str) -> Day {
  dates.parse_day(@cell(column)) else fail @expected(column, "a date, such as 2027-09-30")
}

// Reads the columns `first` and `last`.
pub fn Row.span(self) -> Span {
  first = @day("first")
  last = @day("last")
  if last < first { fail @mistake("last is before first") }
  Span { first, last }
}
