import ./samples { Sample, plan_file, tour_to_ayr }

const two_people = Sample { specialists: "Ann,speech,H,10,2,10\nBo,speech,H,10,2,10" }

fn saved_again(text: Str, sample: Sample = two_people) -> Text {
  board = sample.board()
  file_text(board, read_tours(board, "plan.csv", text))
}

test "rows are put in order, but a day's flights stay in theirs" {
  rows = """
    2,Ann,@06,allowance,,,late claim,$20
    2,ann,@07,Flight,b,h,Charter,900.5
    9,Bo,@06,night,A,,Tent,0
    2,ANN,@07,flight,Ayr,Bay,n1,0
    2,Ann,@07,service,Ayr,,Speech,
    2,Ann,@06,night,Ayr,,"Co-op, upstairs",50
    1,Bo,@08,night,A,,Tent,0
    3,Bo,@05,night,A,,Tent,0
    """

  expect saved_again(plan_file(rows)) == plan_file("""
    3,Bo,@05,night,Ayr,,Tent,0.00
    2,Ann,@06,night,Ayr,,"Co-op, upstairs",50.00
    2,Ann,@07,service,Ayr,,Speech,
    2,Ann,@07,flight,Bay,Hub,Charter,900.50
    2,Ann,@07,flight,Ayr,Bay,n1,0.00
    2,Ann,@06,allowance,,,late claim,20.00
    9,Bo,@06,night,Ayr,,Tent,0.00
    1,Bo,@08,night,Ayr,,Tent,0.00
    """)
}

test "what's saved can be read, even with the highest allowance for the longest tour" {
  sample = Sample { specialists: `"Ann ""A"", Jr",speech,H,366,2,1000000` }
  board = sample.board()
  text = file_text(board, [SavedTour.of(board, tour_to_ayr(board, 1, 366))])
  expect text.ends_with(",allowance,,,,366000000.00\n") and saved_again(text, sample) == text
}

test "a row that can't be read is refused, with its line" {
  (row, message) = each(
    ("1,Bo,@07,night,A,,Inn,5", "tour 1 is Ann's on line 2, and can't have two specialists"),
    ("1,Cy,@07,night,A,,Inn,5", `specialist should be a name in specialists.csv, but is "Cy"`),
    (
      "1,Ann,@07,taxi,A,,Inn,5",
      `kind should be service, flight, night or allowance, but is "taxi"`,
    ),
    ("1,Ann,@07,night,Z,,Inn,5", `place should be a code or name in places.csv, but is "Z"`),
    ("1,Ann,@07,allowance,Z,,,5", `place should be a code or name in places.csv, but is "Z"`),
    ("1,Ann,@07,service,,,speech,", `place should be a code or name in places.csv, but is ""`),
    ("1,Ann,@07,flight,A,,2,5", `to should be a code or name in places.csv, but is ""`),
    ("1,Ann,@07,flight,A,H,,5", "name is blank"),
    ("1,Ann,@31,night,A,,Inn,5", `date should be a date, such as 2027-09-30, but is "2027-09-31"`),
    (
      "1,Ann,@07,night,A,,Inn,",
      `cost should be dollars from 0 to 1000000, such as 412.50, but is ""`,
    ),
    ("1,Ann,@07,service,A,,speech,5", `cost should be blank for a day of service, but is "5"`),
    (
      "-1,Ann,@07,night,A,,Inn,5",
      `tour should be a whole number from 0 to 1000000000, but is "-1"`,
    ),
  )
  found = saved_again(plan_file("1,Ann,@06,night,A,,Inn,5\n{row}")) catch mistake { mistake.text() }
  expect found == "plan.csv, line 3: {message}"
}
