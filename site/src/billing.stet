// Works out the footnote marks for authors who have equal billing.
import locale
import ../../share/spacing

// `name` is spaced as it's shown and copied. `mark` is "" for an author who shares their billing
// with nobody.
pub data MarkedName { name: Text, mark: Text }

pub data Footnote { key mark: Text, text: Text }

const marks: List<Text> = ["*", "†", "‡", "§", "¶"]

// `equal_billing` has each place whose author is billed equally with the next. A run of those is
// one group. After five groups the marks are doubled, as in print.
pub fn marked_names(names: [Text], equal_billing: [Int]) -> List<MarkedName> {
  claim result.map(it => it.name) == names.map(name => spacing.tidied(name))
  claim every at, author in result {
    author.mark.is_empty() == not (equal_billing.has(at - 1) or equal_billing.has(at))
  }

  claim every at in 1..result.size {
    if equal_billing.has(at - 1) { result[at].mark == result[at - 1].mark }
  }

  var marked = List<MarkedName>(), groups = 0
  for at, name in names {
    (joins_previous, joins_next) = (equal_billing.has(at - 1), equal_billing.has(at))
    if joins_next and not joins_previous { groups += 1 }
    mark = if joins_previous or joins_next { mark_for(groups - 1) } else { "" }
    marked.push(MarkedName { name: spacing.tidied(name), mark })
  }

  marked
}

fn mark_for(group: Int) -> Text { marks[group % marks.size].repeat(1 + group / marks.size) }

pub fn footnotes(marked: [MarkedName]) -> List<Footnote> {
  var notes = List<Footnote>()
  for mark in Set.of(marked.map(it => it.mark).filter(mark => not mark.is_empty())) {
    names = marked.filter(it => it.mark == mark).map(it => it.name)
    notes.push(Footnote { mark, text: "{locale.list(names)} contributed equally." })
  }

  notes
}

test "neighboring ties make one group, and separate ones get their own marks" {
  marked = marked_names(["a", "b", "c", "d", "e", "f"], [0, 1, 4])
  expect marked.map(it => it.mark) == ["*", "*", "*", "", "†", "†"]
  expect marked_names(["a", "b", "c", "d"], [0, 2]).map(it => it.mark) == ["*", "*", "†", "†"]
  expect mark_for(6) == "††"
}

// Thirty authors can make fifteen groups.
expect Set.of(List.filled_by(15, group => mark_for(group))).size == 15
