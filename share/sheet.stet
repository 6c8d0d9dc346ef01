// An author's sheet, on which they divide a hundred points for each part among the other authors.

pub const points_per_part = 100

pub type Points = Int where 0 <= it <= points_per_part, "Enter a whole number from 0 to 100."

// `points[part][seat]` is what one author gets for one part. An author's seat is their position in
// the round's list of authors.
pub data Sheet { points: List<List<Points>> }

// Whether the author in `own_seat` may hand this in.
pub fn Sheet.is_valid(self, parts: Int, authors: Int, own_seat: Int) -> Bool {
  claim result
    == (@points.size == parts and every row in @points {
      row.size == authors and row.get(own_seat) == 0 and row.sum() == 100
    })

  @points.size == parts and @points.all(row => {
    row.size == authors and row.get(own_seat) == 0 and row.sum() == points_per_part
  })
}
