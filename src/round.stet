// A round, as it's saved. It keeps the plan, the authors and the names that it was opened with.
import ../share/plan { Plan }
import ./ranking { Ranking }
import ./rules

pub const min_authors = 3

// Authors' names, by user id.
pub type Names = Map<Text, Text>

// `authors` has a user id for each seat, and `handed_in` lists those whose sheets are in.
// `names` is only empty in an earlier release's data, until upgrade.stet has filled it in.
pub data Round {
  number: Int,
  plan: Plan,
  authors: List<Text>,
  senior: Text? = none,
  opened: Moment,
  handed_in: List<Text> = [],
  proposal: Proposal? = none,
  names: Names = Map(),
} where authors.size >= min_authors

// The order that a round proposes, once every sheet is in. `equal_billing` has the near ties
// whose authors are billed equally, and `billed_by` is who last changed that. `accepted` is by user
// id. `suggestions` has those that are standing, oldest first, by number. The last number that was
// used is `suggestions_made`, so a new suggestion never takes a withdrawn one's.
pub data Proposal {
  ranking: Ranking,
  equal_billing: List<Int> = [],
  billed_by: Text? = none,
  accepted: Map<Text, Moment> = Map(),
  suggestions: Map<Int, Suggestion> = Map(),
  suggestions_made: Int = 0,
}
  where equal_billing.all(place => ranking.near_ties.has(place))
    and suggestions.all((number, _) => number <= suggestions_made)

// `equal_billing` has each place whose author is billed equally with the next.
pub data Order { authors: List<Text>, equal_billing: Set<Int> }

// An order that an author has put on offer beside the proposed one.
pub data Suggestion { maker: Text, order: Order, reason: Reason, accepted: Map<Text, Moment> }

pub fn Proposal.order(self) -> Order {
  // The rules and the code both call this, so only these claims would notice a mistake in it.
  claim result.authors == @ranking.standings.map(standing => standing.author)
  claim every place: Int { result.equal_billing.has(place) == @equal_billing.has(place) }

  Order {
    authors: @ranking.standings.map(standing => standing.author),
    equal_billing: Set.of(@equal_billing),
  }
}

// Who has suggested this very order, if anyone has.
pub fn Proposal.maker_of(self, order: Order) -> Text? {
  claim (result is none) == every _, suggestion in @suggestions { suggestion.order != order }
  claim if result is some(maker) {
    any _, suggestion in @suggestions { suggestion.order == order and suggestion.maker == maker }
  }

  for _, suggestion in @suggestions {
    if suggestion.order == order { return suggestion.maker }
  }

  none
}

pub fn Round.is_final(self) -> Bool {
  claim result == (@proposal is some(it) and is_agreed(it, @authors))

  proposal = @proposal else return false
  @authors.all(author => proposal.accepted.has(author)) or @final_suggestion() is not none
}

// One and the same order on offer has been accepted by all of these authors.
pub spec fn is_agreed(proposal: Proposal, authors: [Text]) -> Bool {
  (every author in authors { proposal.accepted.has(author) })
    or any _, suggestion in proposal.suggestions {
      every author in authors { suggestion.accepted.has(author) }
    }
}

// The number of the suggestion that every author has accepted, if there is one.
pub fn Round.final_suggestion(self) -> Int? {
  claim if result is some(number) {
    @proposal?.suggestions.get(number) is some(it) and @authors.all(id => it.accepted.has(id))
  } else {
    @proposal is none
      or (@proposal is some(proposal)
        and every _, it in proposal.suggestions { not @authors.all(id => it.accepted.has(id)) })
  }

  proposal = try @proposal
  for number, suggestion in proposal.suggestions {
    if @authors.all(author => suggestion.accepted.has(author)) { return number }
  }

  none
}

// The authors in the final order, or else in the proposed one, once there is one.
pub fn Round.order_so_far(self) -> List<Text>? {
  claim (result is none) == (@proposal is none)
  claim if @is_final() and @proposal is some(proposal) {
    (result == proposal.order().authors and @authors.all(id => proposal.accepted.has(id)))
      or any _, it in proposal.suggestions {
        result == it.order.authors and @authors.all(id => it.accepted.has(id))
      }
  }

  proposal = try @proposal
  number = @final_suggestion() else return proposal.order().authors
  proposal.suggestions[number].order.authors
}

// `ranking` is none while any sheet is missing.
pub fn Round.with_sheet_from(self, author: Str, ranking: Ranking?) -> Round {
  var round = copy self
  if not round.handed_in.has(author) { round.handed_in.push(author) }
  if ranking is some(complete) {
    equal_billing = complete.near_ties.filter(place => complete.is_exact_tie(place))
    round.proposal = Proposal { ranking: complete, equal_billing }
  }

  round
}

// Accepting again keeps the time of the first.
pub fn Round.accepted_by(self, author: Str, now: Moment) -> Round {
  var round = copy self
  if edit round.proposal is some(proposal) and not proposal.accepted.has(author) {
    proposal.accepted[author] = now
  }

  round
}

// The same, for the suggestion with this number.
pub fn Round.with_suggestion_accepted(self, number: Int, author: Str, now: Moment) -> Round {
  claim @is_final() or rules.has_at_most_one_final(result)

  var round = copy self
  if edit round.proposal is some(proposal)
      and edit proposal.suggestions.get(number) is some(suggestion)
      and not suggestion.accepted.has(author) {
    suggestion.accepted[author] = now
  }

  round
}

// Nobody has accepted the order with this billing yet.
pub fn Proposal.with_billing(self, author: Str, place: Int, is_equal: Bool) -> Proposal {
  claim result.ranking == @ranking and result.suggestions == @suggestions
  claim if @ranking.near_ties.has(place) {
    every at: Int {
      result.equal_billing.has(at) == if at == place { is_equal } else { @equal_billing.has(at) }
    }
  }

  equal_billing =
    @ranking.near_ties.filter(tie => if tie == place { is_equal } else { @equal_billing.has(tie) })
  Proposal { ..self, equal_billing, billed_by: author, accepted: Map() }
}

// Making a suggestion accepts it.
pub fn Proposal.with_suggestion(
  self,
  maker: Str,
  order: Order,
  reason: Reason,
  now: Moment,
) -> Proposal {
  var proposal = copy self, accepted = Map<Text, Moment>()
  accepted[maker] = now
  proposal.suggestions_made += 1
  proposal.suggestions[proposal.suggestions_made] = Suggestion { maker, order, reason, accepted }
  proposal
}

pub fn Round.without_suggestion(self, number: Int) -> Round {
  var round = copy self
  if edit round.proposal is some(proposal) {
    proposal.suggestions.retain((other, _) => other != number)
  }

  round
}

pub type Reason = Text
  where not it.is_blank() and it.char_count() <= 1_000, "Give a reason, in up to 1,000 characters."

// A round that didn't settle the order. With no `reason`, `ended_by` left the paper. Otherwise they
// asked for another round, or called it off if it has no proposal.
pub data PastRound { round: Round, ended_by: Text, ended: Moment, reason: Reason? }
