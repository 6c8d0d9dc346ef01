// For the scenes that are played twice, with a different secret each time.
import calls { Edit, Seen }
import server/scenarios { Reply, TestClient }
import ../../share/sheet { Points }
import ../authors
import ../invitations
import ../papers
import ../reset
import ../review { Terms }
import ../round { Order }
import ../sheets
import ../suggestions { SuggestionKey }
import ./group { Group }
import ./samples { sample_plan, sheet_of }
import ./steps { hand_in_call, send_sheet }

// `two_worlds` can't make up these writes by itself. They may end the round, so this reads first.
pub fn try_more_calls(caller: TestClient, id: Str, author: Str, number: Int = 1) {
  _ = caller.post_call(Server.papers.get(id))
  _ = caller.post_call(Server.sheets.mine(id, number))
  _ = caller.post_call(Server.authors.remove(id, author))
  _ = caller.post_call(Server.authors.hand_over(id, author))
  _ = caller.post_call(Server.invitations.withdraw(id, author))
  _ = caller.post_call(Server.papers.change_plan(id, Edit.of(sample_plan(), sample_plan("Mine"))))
  _ = caller.post_call(Server.reset.set_password("a-guess", "a-password"))
  terms = Seen.of(Terms { id, number, equal_billing: [] })
  _ = caller.post_call(Server.review.accept(terms))
  _ = caller.post_call(Server.review.set_billing(terms, 0, true))
  listed = caller.send(Server.papers.get(id)).authors.map(it => it.id) catch _ { [Text(author)] }
  order = Order { authors: listed.reversed(), equal_billing: Set() }
  _ = caller.post_call(Server.suggestions.suggest(id, number, order, "Let's see what that shows"))
  key = SuggestionKey { id, round: number, number: 1 }
  _ = caller.post_call(Server.suggestions.accept(key))
  _ = caller.post_call(Server.suggestions.withdraw(key))
  _ = caller.post_call(Server.review.ask_for_another(id, number, "Let's see what that shows"))
}

// Bo and Cy hand in sheets for round 1 that add up to the same, whatever `to_ann` is.
pub fn hand_in_opposites(group: Group, to_ann: Points) -> Reply {
  by_bo: List<Points> = [to_ann, 0, 0, 100 - to_ann]
  by_cy = by_bo.reversed()
  send_sheet(group.cy, group.id, 1, sheet_of(by_cy, by_cy))
  group.bo.post_call(hand_in_call(group.bo, group.id, 1, sheet_of(by_bo, by_bo)))
}
