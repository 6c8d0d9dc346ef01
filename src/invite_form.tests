// The field in which a lead types, pastes or picks the people to invite.
import test_tabs { BrowserTab, css }
import server/scenarios { TestClient, checkpoint, wait }
import ./account { joined }
import ./invitations
import ./main { play }
import ./papers
import ./testing/group { with_full_names }
import ./testing/samples { sample_plan }
import ./testing/steps { bring_in, rename }

const field = "Invite coauthors"
const hwang = "Jo Hwang (hwang@example.com)"

// Ann leads the paper `id` alone, and shares an earlier one with Jo Hwang.
data Lead { ann: TestClient, id: Text, tab: BrowserTab }

fn lead_who_knows_hwang() -> Lead {
  (ann, jo) = (joined("ann"), joined("hwang"))
  rename(jo, "Jo Hwang")
  bring_in(ann, ann.send(Server.papers.start(sample_plan("Earlier"))), "hwang", jo)
  id = ann.send(Server.papers.start(sample_plan()))
  wait(10s)
  Lead { ann, id, tab: ann.open_tab("/papers/{id}") }
}

fn Lead.write(self, text: Str, is_pasted: Bool) {
  if is_pasted { @tab.paste(field, text) } else { @tab.type(field, text) }
}

// Presses Invite, and returns everyone who is then invited.
fn Lead.invite(self) -> List<Text> {
  @tab.click("Invite")
  @ann.send(Server.papers.get(@id)).invited
}

test "Enter takes what was typed or pasted, and not an earlier coauthor" with scenarios, test_tabs {
  (text, wanted) = each(
    ("wang@example.com", "wang@example.com"),
    ("bo@example.com, cy@example.com,", "bo@example.com cy@example.com"),
    ("bo@example.com; cy@example.com;", "bo@example.com cy@example.com"),
    ("hwang@example.com", "hwang@example.com"),
  )

  is_pasted = each(false, true)
  play(() => {
    lead = lead_who_knows_hwang()
    since = checkpoint()
    lead.write(text, is_pasted)
    lead.tab.press("enter")
    expect lead.invite().join(" ") == wanted
    wait(10s)
    expect since.outgoing_calls("MAIL hwang@example.com").is_empty()
      == (text != "hwang@example.com")
  })
}

test "Enter in the empty field adds nobody" with scenarios, test_tabs {
  play(() => {
    lead = lead_who_knows_hwang()
    lead.tab.click(field)
    expect lead.tab.is_visible(hwang)
    lead.tab.press("enter")
    expect lead.tab.has_text(css("body"), "Added: nobody")
    expect lead.invite().is_empty()
  })
}

test "Enter on an address that's already chosen doesn't pick a coauthor" with scenarios, test_tabs {
  play(() => {
    lead = lead_who_knows_hwang()
    for _ in 0..2 {
      lead.tab.type(field, "wang@example.com")
      lead.tab.press("enter")
    }

    expect lead.invite() == ["wang@example.com"]
  })
}

test "Enter doesn't complete a part of an address" with scenarios, test_tabs {
  play(() => {
    lead = lead_who_knows_hwang()
    lead.tab.type(field, "hwa")
    expect lead.tab.is_visible(hwang)
    lead.tab.press("enter")
    expect lead.invite().is_empty()
    expect lead.tab.is_visible("“hwa” isn't an email address.")
  })
}

test "the list has a row for what's typed, and then the coauthors who aren't on this paper yet"
    with scenarios, test_tabs {
  play(() => {
    group = with_full_names()
    id = group.ann.send(Server.papers.start(sample_plan("Next")))
    bring_in(group.ann, id, "bo", group.bo)
    group.ann.send(Server.invitations.invite(id, ["cy@example.com"]))
    tab = group.ann.open_tab("/papers/{id}")
    tab.click(field)
    expect tab.texts(css("[role=option]"))
      == ["Type an address, and press Enter.", "Di Roy (di@example.com)"]
    tab.type(field, "roy")
    expect tab.texts(css("[role=option]")) == ["Add “roy”", "Di Roy (di@example.com)"]
  })
}

type Way = click | tap | keys

fn Lead.pick_hwang(self, way: Way) {
  @tab.type(field, "hwa")
  match way {
    :click => @tab.click(hwang)
    :tap => @tab.tap(hwang)
    :keys => for key in ["arrowdown", "enter"] { @tab.press(key) }
  }
}

test "an earlier coauthor is picked by a click, a tap, or Down and Enter"
    with scenarios, test_tabs {
  way = each(Way.click, :tap, :keys)
  play(() => {
    lead = lead_who_knows_hwang()
    lead.pick_hwang(way)
    expect lead.invite() == ["hwang@example.com"]
  })
}

test "a coauthor who was passed with the arrows isn't picked once a list is pasted"
    with scenarios, test_tabs {
  (is_repeat, pastes) = (each(false, true), each(1, 2))
  play(() => {
    lead = lead_who_knows_hwang()
    if is_repeat { lead.tab.paste(field, "bo@example.com, cy@example.com") }
    lead.tab.click(field)
    lead.tab.press("arrowdown")
    for _ in 0..pastes { lead.tab.paste(field, "bo@example.com, cy@example.com") }
    lead.tab.press("enter")
    expect lead.invite() == ["bo@example.com", "cy@example.com"]
  })
}

test "an entry that's taken back to be corrected isn't lost, or swapped for a coauthor"
    with scenarios, test_tabs {
  (browses, correction) = (each(false, true), each(none, some("ang@example.com")))
  play(() => {
    lead = lead_who_knows_hwang()
    lead.tab.type(field, "wang@example.com,")
    if browses { lead.tab.press("arrowdown") }
    lead.tab.press("backspace")
    if correction is some(text) { lead.tab.type(field, text) }
    lead.tab.press("enter")
    expect lead.invite() == [correction else "wang@example.com"]
  })
}

// ## Any way of filling in the field

// Two of these are parts of Hwang's address, so Hwang is still offered once they're written.
type Guest = wang | ang | bo
type Separator = comma | semicolon

// `browses` is whether she has first moved down the earlier coauthors, and picked none.
data Writing {
  first: Guest,
  second: Guest?,
  separator: Separator,
  ends_in_one: Bool,
  is_pasted: Bool,
  browses: Bool,
}

type Step = write(Writing) | enter_alone | escape | leave_field | pick_by_click | pick_by_keys

fn Writing.addresses(self) -> List<Text> {
  [some(@first), @second].filter_map(guest => guest.map(it => Text("{it.name}@example.com")))
}

fn Lead.write_list(self, writing: Writing) {
  separator = if writing.separator is :comma { ", " } else { "; " }
  list = writing.addresses().join(separator)
  @tab.click(field)
  if writing.browses { @tab.press("arrowdown") }
  @write(if writing.ends_in_one { "{list}{separator}" } else { list }, writing.is_pasted)
  @tab.press("enter")
}

test "just those whom the lead typed, pasted or picked are invited" (steps: [Step; 5])
    with scenarios, test_tabs {
  set_time_limit(2m)
  play(() => {
    lead = lead_who_knows_hwang()
    var meant = Set<Text>()
    for step in steps {
      match step {
        :write(writing) => {
          lead.write_list(writing)
          for address in writing.addresses() { meant.add(address) }
        }
        :enter_alone => {
          lead.tab.click(field)
          lead.tab.press("enter")
        }
        :escape => lead.tab.press_in(field, "escape")
        :leave_field => lead.tab.press_in(field, "tab")
        :pick_by_click | :pick_by_keys => if not meant.has("hwang@example.com") {
          lead.pick_hwang(if step is :pick_by_click { :click } else { :keys })
          meant.add("hwang@example.com")
        }
      }

      chips = lead.tab.texts(css(".chip"))
      expect Set.of(chips).size == chips.size
      has_hwang = lead.tab.count(css(".chip, .invited"), showing: "hwang@") > 0
      expect has_hwang == meant.has("hwang@example.com")
    }

    expect Set.of(lead.invite()) == meant
  })
}
