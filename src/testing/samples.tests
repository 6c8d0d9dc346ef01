// Plans and sheets for the tests to share.
import ../../share/plan { Part, Plan }
import ../../share/sheet { Points, Sheet }

// The weights add up to 10, and near ties are within 2 percentage points.
pub fn sample_plan(title: Str = "Moss on Mars") -> Plan {
  parts: List<Part> = [
    Part { id: 1, name: "Experiments", weight: 7 },
    Part { id: 2, name: "Writing", weight: 3 },
  ]

  Plan { title, parts, margin: 20 }
}

// The parts count the same, and near ties are within 1 percentage point.
pub fn plan_of(names: [Str]) -> Plan {
  parts = List.filled_by(names.size, at => Part { id: at, name: names[at], weight: 1 })
  Plan { title: "Moss on Mars", parts, margin: 10 }
}

pub fn sheet_of(experiments: List<Points>, writing: List<Points>) -> Sheet {
  Sheet { points: [experiments, writing] }
}

// With the sample plan's weights of 7 and 3, Ann, Bo, Cy and Di get these, out of 4,000:
//   Ann  7 × (20 + 10 + 30) + 3 × (80 + 70 + 60) = 1,050
//   Bo   7 × (60 + 70 + 50) + 3 × (20 + 10 + 10) = 1,380
//   Cy   7 × (30 + 60 + 20) + 3 × (40 + 10 + 30) = 1,010
//   Di   7 × (10 + 20 + 20) + 3 × (40 + 10 + 20) =   560
pub fn sample_sheets() -> List<Sheet> {
  [
    sheet_of([0, 60, 30, 10], [0, 20, 40, 40]),
    sheet_of([20, 0, 60, 20], [80, 0, 10, 10]),
    sheet_of([10, 70, 0, 20], [70, 10, 0, 20]),
    sheet_of([30, 50, 20, 0], [60, 10, 30, 0]),
  ]
}

// With those weights, Bo gets 1,550 out of 3,000, Ann 800 and Cy 650.
pub fn sample_sheets_of_three() -> List<Sheet> {
  [
    sheet_of([0, 100, 0], [0, 0, 100]),
    sheet_of([50, 0, 50], [100, 0, 0]),
    sheet_of([0, 100, 0], [50, 50, 0]),
  ]
}

// One of three authors gives the other two 50 each, for every part.
pub fn even_sheet(own_seat: Int, parts: Int = 2) -> Sheet {
  row = List.filled_by(3, seat => Points(if seat == own_seat { 0 } else { 50 }))
  Sheet { points: List.filled(parts, row) }
}

// Every point goes to the author in the `favorite` seat.
pub fn one_sided_sheet(favorite: Int, authors: Int = 4, parts: Int = 2) -> Sheet {
  row = List.filled_by(authors, seat => Points(if seat == favorite { 100 } else { 0 }))
  Sheet { points: List.filled(parts, row) }
}
