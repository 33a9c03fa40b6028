import ./samples { Sample, outline, timetable_of }

fn plan_for(board: Board, gap: DayCount) -> Plan {
  plan_year(board, timetable_of(board), Settings { gap, delay_cost: 1000 })
}

fn tours_for(sample: Sample, gap: DayCount = 3) -> List<Text> {
  board = sample.board()
  plan_for(board, gap).tours.map(tour => {
    "{board.specialists[tour.specialist].name} {outline(board, tour.days)}"
  })
}

const spokes = """
  1,H,A,daily,10:00,11:00,100,SEPT,
  2,A,H,daily,17:00,18:00,100,SEPT,
  3,H,B,daily,10:00,11:00,100,SEPT,
  4,B,H,daily,17:00,18:00,100,SEPT,
  """

test "puts repeat visits in the middle of their parts of the year" {
  expect tours_for(Sample { calendars: "A,term,2027-09-06,2027-09-24", owed: "A,speech,3,3" })
    == ["Ann 7:1 8*:2", "Ann 14:1 15*:2", "Ann 21:1 22*:2"]
}

test "joins two visits if that's cheaper, and not otherwise" {
  sample = Sample { owed: "B,speech,1,1\nA,speech,1,1", weather: "*,SEPT,0" }
  expect tours_for(Sample { ..sample, flights: "{spokes}\n5,A,B,daily,16:00,17:00,20,SEPT," })
    == ["Ann 5:1 6*:5 7*:4"]
  expect tours_for(Sample { ..sample, flights: "{spokes}\n5,A,B,daily,16:00,17:00,900,SEPT," })
    == ["Ann 5:3 6*:4", "Ann 9:1 10*:2"]
}

test "two specialists take turns in the only bed, and go together if there are two" {
  sample = Sample {
    specialists: "Ann,speech,H,10,2,10\nBo,reading,H,10,2,10",
    owed: "A,speech,2,1\nA,reading,2,1",
  }

  expect tours_for(sample) == ["Ann 5:1 6* 7*:2", "Bo 7:1 8* 9*:2"]
  expect tours_for(Sample { ..sample, beds: "A,Inn,2,50,SEPT" })
    == ["Ann 5:1 6* 7*:2", "Bo 5:1 6* 7*:2"]
}

test "colleagues share the travel" {
  tours = tours_for(Sample {
    specialists: "Ann,speech,H,10,2,10\nBo,speech,H,10,2,10",
    owed: "A,speech,4,4",
  })

  expect tours.map(tour => tour.cut(' ').0) == ["Ann", "Bo", "Ann", "Bo"]
}

test "a bed that's free only twice goes once to each service" {
  expect tours_for(Sample {
    beds: "A,Inn,1,50,2027-09-07,2027-09-07\nA,Inn,1,50,2027-09-27,2027-09-27",
    specialists: "Ann,speech,H,10,2,10\nBo,reading,H,10,2,10",
    owed: "A,speech,2,2\nA,reading,2,2",
  }) == ["Ann 7:1 8*:2", "Bo 27:1 28*:2"]
}
