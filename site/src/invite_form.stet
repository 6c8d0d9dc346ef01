// The form in which a lead types, pastes or picks the people to invite.
import icons { Icon }
import text_search
import widgets/combobox { MultiSelect, Option }
import ../../src/authors
import ../../src/invitations
import ../../src/papers { ShownPaper }

pub view InviteForm(paper: ShownPaper) {
  var chosen: List<Option> = []
  live known = Server.authors.known()
  live coauthors = (@known else [])
    .filter(it => not paper.authors.has(it) and not paper.invited.has(it.email))
    .map(it => Option { value: it.email, label: "{it.name} ({it.email})" })

  <form
    class="invite"
    on.submit={
      await Server.invitations.invite(paper.id, @chosen.map(option => option.value))
      @chosen = []
    }
  >
    <AddressField coauthors={@coauthors} chosen={edit @chosen}/>
    <button><Icon name={icons.user_plus}/>"Invite"</button>
  </form>
}

const hint = "Type an address, and press Enter."

// Enter takes what was typed, and never one of `coauthors` whom the lead didn't pick.
view AddressField(coauthors: [Option], edit chosen: List<Option>) {
  var typed = ""
  var searches = 0
  live matching = coauthors.filter(option => text_search.contains(option.label, @typed))

  <MultiSelect
    aria-label="Invite coauthors"
    placeholder="Type or paste email addresses"
    no_options={hint}
    allows_custom={true}
    options={steered(@matching, @typed, @searches)}
    chosen={@chosen}
    on.search={
      @typed = value
      @searches += 1
    }
    on.change={@chosen = without_steering(value)}
  >
    view row(option) {
      if option != typed_option(@typed) {
        {option.label}
      } else if @typed.is_blank() {
        <span class="muted">{hint}</span>
      } else {
        "Add “{option.label}”"
      }
    }
  </MultiSelect>
}

// ## Steering MultiSelect
// Enter picks MultiSelect's active option, and it has no setting for which one that is. These three
// functions have all the tricks that make up for that.

fn steered(coauthors: [Option], typed: Str, searches: Int) -> List<Option> {
  if coauthors.is_empty() { return [] }

  // An option that the arrows have reached stays active for as long as it's unchanged, even once a
  // list is pasted. So after each search, the labels end in one more space, which doesn't show.
  // The padding has to keep growing, since a label that came back would be active again.
  padding = " ".repeat(searches)
  padded = coauthors.map(option => Option { ..option, label: "{option.label}{padding}" })

  // The first option starts out active, so it mustn't be a coauthor.
  [typed_option(typed)] + padded
}

// The option that adds what's in the field.
fn typed_option(typed: Str) -> Option {
  Option {
    // A value that's already chosen is left out of the list, which would put a coauthor first. No
    // chosen value starts with a space.
    value: " {typed}",

    // A screen reader is told "Added: " and this label, even if there was nothing to add.
    label: if typed.is_blank() { "nobody" } else { typed.trim() },
  }
}

// Takes off the spaces that were added, and drops what's then blank or a repeat.
fn without_steering(options: [Option]) -> List<Option> {
  var kept = List<Option>()
  for option in options {
    value = option.value.trim()
    if value.is_empty() or kept.any(other => other.value == value) { continue }
    kept.push(Option { value, label: option.label.trim() })
  }

  kept
}
