// Names are saved as they were typed. This spaces one the same way on the screen and in a copy.
import unicode

// Leaves no space at either end, and makes each run of spaces, tabs or line breaks one space. So a
// name can't add a line. A lone no-break or ideographic space is part of the name, and is kept.
pub fn tidied(name: Str) -> Text {
  var text = "", space: Char? = none
  for c in unicode.trim(name).chars {
    if c.is_space() {
      is_plain = c is '\t'..='\r' | '\u{85}' | '\u{2028}' | '\u{2029}'
      space = if is_plain or space is not none { ' ' } else { c }
    } else {
      if space.take() is some(gap) { text.push_char(gap) }
      text.push_char(c)
    }
  }

  text
}

expect tidied(" Bo\nWriting:\rBo\u{2028}Diaz\n") == "Bo Writing: Bo Diaz"
expect tidied("山田\u{3000}太郎") == "山田\u{3000}太郎"
