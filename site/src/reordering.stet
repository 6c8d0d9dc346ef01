// What moving an author does to the equal billing in a suggestion's form.
import ../../src/round { Order }

// Returns the same authors in their new sequence. Two neighbors are billed equally if they shared a
// mark before, so a move never gives equal billing to anyone who didn't have it together.
pub fn rearranged(order: Order, authors: [Text]) -> Order {
  var equal_billing = Set<Int>()
  for place in 0..authors.size - 1 {
    if share_a_mark(order, authors[place], authors[place + 1]) { equal_billing.add(place) }
  }

  Order { authors, equal_billing }
}

fn share_a_mark(order: Order, one: Str, other: Str) -> Bool {
  (some(first), some(second)) =
    (order.authors.find(one), order.authors.find(other)) else panic("a move keeps the same authors")
  for place in min(first, second)..max(first, second) {
    if not order.equal_billing.has(place) { return false }
  }

  true
}
