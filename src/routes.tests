// Nothing calls the proofs in secrecy.stet and strangers.stet, so nothing else would notice that
// one was missing. These tests ask the server for its routes, and look for each one's proof.
import server/scenarios { served_routes }
import ./main { play }

const secrecy_source: [u8] = embed "secrecy.stet"
const strangers_source: [u8] = embed "strangers.stet"

// These are for accounts, or are the library's own. Never add one that reads or changes a paper.
const not_about_papers: List<Text> = [
  "/*",
  "/_calls/account/change_password",
  "/_calls/account/is_admin",
  "/_calls/account/is_staff",
  "/_calls/account/join",
  "/_calls/account/sign_in",
  "/_calls/live",
  "/_calls/people/invite",
  "/_calls/people/list",
  "/_calls/people/set_disabled",
  "/_calls/people/set_role",
  "/_calls/people/withdraw",
  "/_calls/reset/send_link",
  "/_calls/reset/set_password",
  "/_calls/session",
  "/_calls/sign_out",
  "/assets/*",
  "/healthz",
]

// Never add one that takes a paper's id. Each query here that lists papers, invitations or
// coauthors claims that they're the caller's own.
const naming_no_paper: List<Text> = [
  "/_calls/account/my_name",
  "/_calls/account/rename",
  "/_calls/authors/known",
  "/_calls/invitations/mine",
  "/_calls/overview/papers",
  "/_calls/papers/start",
]

test "every export has its proof in secrecy.stet" with scenarios {
  proofs = proofs_in(secrecy_source, comparing_by: ["_hides_sheets(", "rows_agree("])
  play(() => {
    expect routes_without(proofs, apart_from: not_about_papers) == []
  })
}

test "every export that names a paper has its proof in strangers.stet" with scenarios {
  proofs = proofs_in(strangers_source, comparing_by: [".needs_authorship(", ".is_turned_away("])
  play(() => {
    expect routes_without(proofs, apart_from: not_about_papers + naming_no_paper) == []
  })
}

fn routes_without(proofs: [Text], apart_from: [Text]) -> List<Text> {
  paths = served_routes().map(((_, path)) => path)
  for path in apart_from { expect paths.has(path) }
  paths.filter(path => not apart_from.has(path) and not is_called_in(proofs, path))
}

fn is_called_in(proofs: [Text], path: Str) -> Bool {
  export_name = path.strip_prefix("/_calls/") else return false
  proofs.any(code => code.contains("=> {export_name.replace("/", ".")}("))
}

// Returns the code of each function that the prover has to prove, and that compares two worlds in
// one of these ways. If their layout changes, it finds fewer, and the tests above fail.
fn proofs_in(source: [u8], comparing_by: [Str]) -> List<Text> {
  code = source.utf8_lossy().lines().map(line => Text(line.cut_text("//").0)).join("\n")
  functions = code.split_text("\npub fn ").list()[1..].map(rest => Text(rest.cut_text("\n}").0))
  functions.filter(it => {
    it.contains("fails nothing \{\n  claim result\n") and comparing_by.any(way => it.contains(way))
  })
}

test "only a proof that calls the export itself counts" {
  sound = """

    pub fn get(worlds: Worlds) -> ProofOnly<Bool> fails nothing \{
      claim result

      worlds.query_hides_sheets(db => papers.get(db))
    }
    """

  (was, now) = each(
    ("", ""),
    ("pub fn", "fn"),
    ("claim result", "tested claim result"),
    ("claim result", "claim result or true"),
    (" fails nothing", ""),
    ("  worlds.query", "  // worlds.query"),
    ("query_hides_sheets", "anything"),
    ("papers.get", "papers.get_all"),
    ("papers.get", "old_papers.get"),
  )

  source = if was.is_empty() { Text(sound) } else { sound.replace(was, now) }
  proofs = proofs_in(source, comparing_by: ["_hides_sheets("])
  expect is_called_in(proofs, "/_calls/papers/get") == was.is_empty()
}
