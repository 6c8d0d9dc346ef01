import ./testing/samples { sample_plan, sample_sheets, sheet_of }

const four: List<Text> = ["ann", "bo", "cy", "di"]

test "authors are ranked by their weighted credit" {
  expect rank(sample_plan(), four, sample_sheets()).standings == [
    Standing { author: "bo", points: [180, 40], total: 1380 },
    Standing { author: "ann", points: [60, 210], total: 1050 },
    Standing { author: "cy", points: [110, 80], total: 1010 },
    Standing { author: "di", points: [50, 70], total: 560 },
  ]
}

test "a gap of exactly the margin is a near tie, and a wider one isn't" {
  // Ann and Cy are 40 out of 4,000 apart, which is one percentage point.
  expect rank(Plan { ..sample_plan(), margin: 10 }, four, sample_sheets()).near_ties == [1]
  expect rank(Plan { ..sample_plan(), margin: 9 }, four, sample_sheets()).near_ties.is_empty()
}

test "equal totals stay in the order of their seats, and are near ties at any margin" {
  sheets = [
    sheet_of([0, 50, 50], [0, 50, 50]),
    sheet_of([50, 0, 50], [50, 0, 50]),
    sheet_of([50, 50, 0], [50, 50, 0]),
  ]

  ranking = rank(Plan { ..sample_plan(), margin: 0 }, ["cy", "ann", "bo"], sheets)
  expect ranking.standings.map(it => it.author) == ["cy", "ann", "bo"]
  expect ranking.near_ties == [0, 1]
}

test "a sheet is valid only if each part gives the others exactly a hundred points" {
  expect sheet_of([0, 100, 0], [0, 1, 99]).is_valid(2, 3, 0)
  expect not sheet_of([0, 100, 0], [1, 0, 99]).is_valid(2, 3, 0)
  expect not sheet_of([0, 100, 0], [0, 50, each(49, 51)]).is_valid(2, 3, 0)
  expect not sheet_of([0, 100, 0], [0, 100]).is_valid(2, 3, 0)
  expect not sheet_of([0, 100, 0], [0, 100, 0]).is_valid(3, 3, 0)
}

test "a senior author goes last with their own total, and is in no near tie" {
  ranking = rank(sample_plan(), four, sample_sheets(), senior: "bo")
  expect ranking.standings.map(it => it.author) == ["ann", "cy", "di", "bo"]
  expect ranking.standings[3].total == 1380 and ranking.near_ties == [0]
  expect rank(sample_plan(), four, sample_sheets(), senior: "cy").near_ties.is_empty()
}
