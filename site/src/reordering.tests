// Each letter is an author, and they start as a*, b*, c*, d†, e† and f.
fn billing_after(letters: Str) -> List<Int> {
  authors = letters.words().list().map(letter => Text(letter))
  order = Order { authors: authors.sorted(), equal_billing: Set.of([0, 1, 3]) }
  rearranged(order, authors).equal_billing.keys()
}

test billing_after {
  "a b c d e f" => [0, 1, 3]
  "f a b c d e" => [1, 2, 4]
  "c a b d e f" => [0, 1, 3]
  "a c d e f b" => [0, 2]
  "a d b c e f" => [2]
}
