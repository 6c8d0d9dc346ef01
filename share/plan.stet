// What a paper's lead sets out: its title, the parts of the work and how much each one counts.
// A form shows the message that follows each `where`.
import unicode

pub const max_parts = 12

pub type Title = Text
  where not it.is_blank() and it.char_count() <= 300, "Enter a title of up to 300 characters."

pub type PartName = Text
  where not it.is_blank() and it.char_count() <= 60, "Name the part, in up to 60 characters."

pub type Weight = Int where 1 <= it <= 100, "Enter a whole number from 1 to 100."

// The widest gap between two shares that counts as a near tie, in tenths of a percentage point.
pub type Margin = Int where 0 <= it <= 50, "Choose a margin of up to 5 percentage points."

// A part keeps its id when it's renamed.
pub data Part { key id: Int, name: PartName, weight: Weight }

pub data Plan { title: Title, parts: List<Part>, margin: Margin }
  where 1 <= parts.size <= max_parts, "List from 1 to 12 parts of the work.",
    are_distinct(parts), "Give each part a different name."

fn are_distinct(parts: [Part]) -> Bool {
  Set.of(parts.map(part => part.id)).size == parts.size
    and Set.of(parts.map(part => unicode.name_key(part.name))).size == parts.size
}

pub fn Plan.total_weight(self) -> Int { @parts.sum(part => part.weight) }
