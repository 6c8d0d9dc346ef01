// Turns rough points for one part into a hundred whole ones.
import ../../share/sheet { Points, points_per_part }

// Keeps the proportions between the other authors, or splits evenly if they have no points yet.
// The odd points go round from the author's own seat, so that rounding favors nobody: if every
// author splits evenly, they all end up with the same.
pub fn scaled(points: [Points], own_seat: Int) -> List<Int> {
  require points.size >= 2 and 0 <= own_seat < points.size
  claim result.size == points.size and result[own_seat] == 0 and result.sum() == 100
  claim every share in result { 0 <= share <= 100 }

  var others: List<Points> = points[own_seat + 1..] + points[..own_seat]
  if others.sum() == 0 { others = List.filled(others.size, Points(1)) }
  shares = apportion(others)
  after_own = points.size - own_seat - 1
  shares[after_own..] + [0] + shares[..after_own]
}

// What's rounded off one share is carried to the next.
fn apportion(weights: [Points]) -> List<Int> {
  require weights.sum() > 0
  claim result.size == weights.size and result.sum() == 100
  claim every share in result { 0 <= share <= 100 }

  whole = weights.sum()
  var shares = List<Int>(), carry = 0
  for at, weight in weights {
    invariant 0 <= carry < whole and shares.sum() * whole + carry == 100 * weights[..at].sum()

    due = points_per_part * weight + carry
    shares.push(due / whole)
    carry = due % whole
  }

  shares
}

expect scaled([0, 30, 10, 0], 0) == [0, 75, 25, 0]
expect scaled([100, 0, 100, 50], 1) == [40, 0, 40, 20]

test "if everyone splits evenly, everyone gets the same" {
  authors = each(3..=30)
  rows = List.filled_by(authors, seat => scaled(List.filled(authors, Points(0)), seat))
  for seat in 0..authors { expect rows.sum(row => row[seat]) == 100 }
}
