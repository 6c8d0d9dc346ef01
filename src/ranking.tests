import ../share/sheet { Points }
import ./papers { sample_plan }

pub fn sheet_of(experiments: List<Points>, writing: List<Points>) -> Sheet {
  Sheet { points: [experiments, writing] }
}

// With the sample plan's weights of 7 and 3, Ann, Bo, Cy and Di get these, out of 4,000:
//   Ann  7 × (20 + 10 + 30) + 3 × (80 + 70 + 60) = 1,050
//   Bo   7 × (60 + 70 + 50) + 3 × (20 + 10 + 10) = 1,380
//   Cy   7 × (30 + 60 + 20) + 3 × (40 + 10 + 30) = 1,010
//   Di   7 × (10 + 20 + 20) + 3 × (40 + 10 + 20) =   560
pub fn sample_sheets() -> List<Sheet> {
  [
    sheet_of([0, 60, 30, 10], [0, 20, 40, 40]),
    sheet_of([20, 0, 60, 20], [80, 0, 10, 10]),
    sheet_of([10, 70, 0, 20], [70, 10, 0, 20]),
    sheet_of([30, 50, 20, 0], [60, 10, 30, 0]),
  ]
}

const four: List<Text> = ["ann", "bo", "cy", "di"]

test "authors are ranked by their weighted credit" {
  expect rank(sample_plan(), four, sample_sheets()).standings == [
    Standing { author: "bo", points: [180, 40], total: 1380 },
    Standing { author: "ann", points: [60, 210], total: 1050 },
    Standing { author: "cy", points: [110, 80], total: 1010 },
    Standing { author: "di", points: [50, 70], total: 560 },
  ]
}

test "a gap of exactly the margin is a near tie, and a wider one isn't" {
  // Ann and Cy are 40 out of 4,000 apart, which is one percentage point.
  expect rank(Plan { ..sample_plan(), margin: 10 }, four, sample_sheets()).near_ties == [1]
  expect rank(Plan { ..sample_plan(), margin: 9 }, four, sample_sheets()).near_ties.is_empty()
}

test "equal totals stay in the order of their seats, and are near ties at any margin" {
  sheets = [
    sheet_of([0, 50, 50], [0, 50, 50]),
    sheet_of([50, 0, 50], [50, 0, 50]),
    sheet_of([50, 50, 0], [50, 50, 0]),
  ]

  ranking = rank(Plan { ..sample_plan(), margin: 0 }, ["cy", "ann", "bo"], sheets)
  expect ranking.standings.map(it => it.author) == ["cy", "ann", "bo"]
  expect ranking.near_ties == [0, 1]
}

test "a sheet is valid only if each part gives the others exactly a hundred points" {
  expect sheet_of([0, 100, 0], [0, 1, 99]).is_valid(2, 3, 0)
  expect not sheet_of([0, 100, 0], [1, 0, 99]).is_valid(2, 3, 0)
  expect not sheet_of([0, 100, 0], [0, 50, each(49, 51)]).is_valid(2, 3, 0)
  expect not sheet_of([0, 100, 0], [0, 100]).is_valid(2, 3, 0)
  expect not sheet_of([0, 100, 0], [0, 100, 0]).is_valid(3, 3, 0)
}

test "a senior author goes last with their own total, and is in no near tie" {
  ranking = rank(sample_plan(), four, sample_sheets(), senior: "bo")
  expect ranking.standings.map(it => it.author) == ["ann", "cy", "di", "bo"]
  expect ranking.standings[3].total == 1380 and ranking.near_ties == [0]
  expect rank(sample_plan(), four, sample_sheets(), senior: "cy").near_ties.is_empty()
}
