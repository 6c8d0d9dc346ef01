// Reads one entry in the list of addresses that a lead has typed or pasted.
import calls
import email { Email }
import unicode
import server/account as accounts
import ./state { email_key }

// Reads a bare address, or one that a mail program wrote as "Ann Lee <ann@example.com>".
//
// This takes the entry apart in two ways, and neither would do for both jobs. Cutting at the last
// `<` is strict about what gets invited, but takes all that's before it for a name, and so would
// drop another address there without a word. `addresses_in` notices one wherever it is, but is too
// loose to say what to invite, since it also finds an address in the middle of other text.
pub fn read_address(typed: Str) -> Text {
  if addresses_in(typed).size > 1 {
    fail calls.invalid("“{typed}” has more than one address. Separate addresses with commas.")
  }

  bare = typed.cut_last('<').1?.trim().strip_suffix(">") else typed
  address = Email.read(bare.trim())
    else fail calls.invalid("“{typed.first_bytes(100)}” {why_refused(bare.trim())}.")
  email_key("{address}")
}

// Everything in `text` that looks like an address, even if it couldn't be invited. That's the
// characters on both sides of an @, if those after it include a dot.
fn addresses_in(text: Str) -> Set<Text> {
  pieces = text.split('@').list()
  var found = Set<Text>()
  for at in 1..pieces.size {
    before = unicode.split_suffix_where(pieces[at - 1], c => can_be_in_address(c)).1
    after = unicode.split_prefix_where(pieces[at], c => can_be_in_address(c)).0

    // An address may be in single quotes, or end a sentence.
    address = unicode.trim_where("{before}@{after}", c => c is '\'' | '.')
    if not before.is_empty() and address.cut('@').1?.has('.') == true {
      found.add(email_key(address))
    }
  }

  found
}

fn can_be_in_address(c: Char) -> Bool {
  unicode.is_word_char(c) or ".!#$%&'*+-/=?^_`\{|}~".contains("{c}")
}

// Some addresses can have an account, though they can't be invited.
fn why_refused(address: Str) -> Str {
  if not accounts.is_email(address) { return "isn't an email address" }
  if address.bytes.any(byte => byte > 127) {
    return "can't be invited because it has letters beyond A to Z"
  }

  "can't be invited because it has an unusual symbol or domain"
}
