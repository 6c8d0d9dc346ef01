test "an address is read however a mail program wrote it" {
  expect read_address(each(" Bo@Example.com ", "Bo Diaz <bo@example.com>")) == "bo@example.com"
  expect read_address(each("", "bo", "Bo <bo@example.com")) fails _
}

// `accounts.is_email` is the rule for joining.
test "no address that can have an account is called invalid, wherever its odd character is" {
  ascii = List.filled_by(94, at => "{Char(u8(33 + at))}")
  beyond: List<Text> = ["é", "e\u{301}", "ß", "\u{17f}", "я", "李", "א"]
  for odd in ascii + beyond {
    for address in ["a{odd}b@example.com", "bo@a{odd}b.com", "bo@{odd}.com", "bo@example.{odd}"] {
      if not accounts.is_email(address) { continue }
      for typed in [copy address, "José Ng <{address}>"] {
        refusal = refusal_of(typed) else ""
        expect not refusal.contains("isn't an email address")
        expect refusal.contains("it has letters beyond A to Z") == beyond.has(odd)
      }
    }
  }
}

test "what can't have an account is still called invalid, even with an accent" {
  typed = each("josé", "josé@", "é é@example.com", "José <josé>")
  expect refusal_of(typed) == "“{typed}” isn't an email address."
}

// The ways in which people and mail programs set an address apart.
table Style       | opening: Str | closing: Str {
  bare            | ""           | ""
  angled          | "<"          | ">"
  named           | "Bo Diaz <"  | ">"
  quoted          | "\""         | "\""
  single_quoted   | "'"          | "'"
  curly_quoted    | "“"          | "”"
  after_name      | "Bo Diaz ("  | ")"
  chinese         | "李波（"     | "）"
  bracketed       | "[mailto:"   | "]"
  ending_sentence | ""           | "."
  left_to_right   | "\u{202a}"   | "\u{202c}"
}

fn Style.write(self, address: Str) -> Text { "{@opening}{address}{@closing}" }

// Some differ from bo@example.com only at one end, and one couldn't be invited by itself.
table Other   | address: Str {
  cy          | "cy@example.com"
  jimbo       | "jimbo@example.com"
  dotted      | "al.bo@example.com"
  underscored | "_bo@example.com"
  irish       | "o'bo@example.com"
  australian  | "bo@example.com.au"
  accented    | "josé@example.com"
}

test "two addresses in one entry are refused, however they're written and whatever is between them" (
  other: Other,
  other_style: Style,
  bo_style: Style,
  between: Text,
) {
  (one, bo) = (other_style.write(other.address), bo_style.write("bo@example.com"))
  for entry in ["{one}{between}{bo}", "{bo}{between}{one}", "{one}{between} <bo@example.com>"] {
    expect refusal_of(entry)
      == "“{entry}” has more than one address. Separate addresses with commas."
  }
}

test "an address that's repeated in its name is read once, however it's written there" {
  repeat = each(Style.all).write(each("bo@example.com", "Bo@Example.com"))
  expect read_address("{repeat} <bo@example.com>") == "bo@example.com"
}

test "an @ in a name isn't taken for an address" {
  name = each("Bo @ Lab", "Bo@Home", "Bo Diaz (@bo.example.com)")
  expect read_address("{name} <bo@example.com>") == "bo@example.com"
}

fn refusal_of(typed: Str) -> Text? {
  _ = read_address(typed) catch refusal { return refusal.message }
  none
}
