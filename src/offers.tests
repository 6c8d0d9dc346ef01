// Tries the orders on offer against a plain model of the rules, and with authors acting at once.
import calls { ExportCall }
import tasks
import server/scenarios { kill, start }
import ./main { play }
import ./review
import ./suggestions { SuggestionKey }
import ./overview
import ./authors
import ./testing/group { full_names, Group, with_near_tie }
import ./testing/orders {
  accept_proposed, accept_suggestion, acceptances, accepting_proposed, accepting_suggestion,
  asking_for_another, key_of, seen_now, standing, suggesting, withdrawing,
}

type Seat = Int where 0 <= it <= 3

// With so few orders, steps often clash. The first two can be the proposed one.
table Pick      | names: Str     | is_equal: Bool {
  plain         | "Ann Bo Cy Di" | false
  equal         | "Ann Bo Cy Di" | true
  swapped       | "Ann Cy Bo Di" | false
  swapped_equal | "Ann Cy Bo Di" | true
}

// A step's `Pick` means the latest offer of that order, even if it's no longer standing.
type Step =
  | suggest(Seat, Pick)
  | accept(Seat, Pick)
  | accept_all_but(Seat, Pick)
  | withdraw(Seat, Pick)
  | bill(Seat, Bool)
  | start_over(Seat)
  | restart

// The proposed order has no maker and no key.
data Offer { pick: Pick, maker: Int? = none, key: SuggestionKey? = none, accepted: List<Int> = [] }

data Model { offers: List<Offer> = [Offer { pick: :plain }], gone: List<Offer> = [] }

fn Model.most(self) -> Int { @offers.map(offer => offer.accepted.size).max() else never }

fn Model.is_open(self) -> Bool { @most() < 4 }

fn Model.find(self, pick: Pick) -> Int? { @offers.find_where(offer => offer.pick == pick) }

fn Model.old_key(self, pick: Pick) -> SuggestionKey? {
  @gone.last_where(offer => offer.pick == pick and offer.key is not none)?.key
}

// Sends the call, and expects it to work just if the model says so.
fn works(group: Group, seat: Int, call: ExportCall<()>, should: Bool) -> ignorable Bool {
  status = group.in_seat(seat).post_call(call).status()
  expect if should { status == 200 } else { status is 400 | 403 }
  should
}

fn Model.accept(edit self, group: Group, seat: Int, pick: Pick) {
  at = @find(pick) else {
    if @old_key(pick) is some(key) { works(group, seat, Server.suggestions.accept(key), false) }
    return
  }

  call = @offers[at].key.map(key => Server.suggestions.accept(key)) else accepting_proposed(group)
  if works(group, seat, call, @is_open()) and not @offers[at].accepted.has(seat) {
    @offers[at].accepted.push(seat)
  }
}

fn Model.withdraw(edit self, group: Group, seat: Int, pick: Pick) {
  offer = @offers.first_where(it => it.pick == pick and it.key is not none)
  key = (offer?.key else @old_key(pick)) else return
  if works(group, seat, Server.suggestions.withdraw(key), @is_open() and offer?.maker == seat) {
    @gone.push(@offers.remove(@find(pick) else never))
  }
}

fn Model.take_step(edit self, group: Group, step: Step) {
  match step {
    :suggest(seat, pick) => {
      call = suggesting(group, pick.names, if pick.is_equal { [1] } else { [] })
      is_free = @offers.all(offer => offer.pick != pick and offer.maker != seat)
      if works(group, seat, call, @is_open() and is_free) {
        key = key_of(group, at: @offers.size - 1)
        @offers.push(Offer { pick, maker: seat, key, accepted: [seat] })
      }
    }
    :accept(seat, pick) => @accept(group, seat, pick)
    :accept_all_but(last, pick) => for seat in 0..4 {
      if seat != last { @accept(group, seat, pick) }
    }
    :withdraw(seat, pick) => @withdraw(group, seat, pick)
    :bill(seat, is_equal) => {
      pick = if is_equal { Pick.equal } else { Pick.plain }
      call = Server.review.set_billing(seen_now(group), 1, is_equal)
      is_change = @offers[0].pick != pick
      if works(group, seat, call, @is_open() and (not is_change or @find(pick) is none))
          and is_change {
        @offers[0] = Offer { pick }
      }
    }
    :start_over(seat) => {
      call = asking_for_another(group, "Again")
      if works(group, seat, call, @is_open()) {
        group.play_round()
        self = Model { gone: @gone + @offers }
      }
    }
    :restart => {
      kill()
      start([])
    }
  }
}

fn first_names(names: [Text]) -> Text { names.map(name => Text(name.cut(' ').0)).join(" ") }

fn Model.expect_shown(self, group: Group) {
  expect acceptances(group)
    == @offers.map(offer => first_names(offer.accepted.sorted().map(seat => full_names[seat])))
  expect standing(group).map(it => it.order.equal_billing.has(1))
    == @offers[1..].map(offer => offer.pick.is_equal)

  listed_order = @offers.first_where(offer => offer.accepted.size == 4) else @offers[0]
  for seat in 0..4 {
    listed = copy group.in_seat(seat).send(Server.overview.papers())[0]
    expect (listed.stage is :review) == @is_open() and listed.done == @most()
    expect first_names(listed.authors) == listed_order.pick.names
    expect listed.is_your_turn
      == @offers.any(offer => offer.accepted.size == @most() and not offer.accepted.has(seat))
  }
}

test "whatever the authors do, the orders on offer follow the rules" (steps: [Step; 24])
    with scenarios {
  set_time_limit(2m)
  play(() => {
    group = with_near_tie()
    totals = group.paper().round?.proposal?.places
    var model = Model {}
    for step in steps {
      model.take_step(group, step)
      model.expect_shown(group)
      expect group.paper().round?.proposal?.places == totals
    }
  })
}

// ## Races

// Sends both calls at once from these seats, and returns whether the first was the one that worked.
fn first_wins(group: Group, racing: [(Int, ExportCall<()>)]) -> Bool {
  worked =
    tasks.map_index(2, at => group.in_seat(racing[at].0).post_call(racing[at].1).status() == 200)
  expect worked[0] != worked[1]
  worked[0]
}

type Rival = other_order | withdrawal | leaving

test "if a suggestion's last acceptance races something that would stop it, just one wins"
    with scenarios {
  rival = each(Rival.all)
  play(() => {
    group = with_near_tie()
    group.cy.send(suggesting(group))
    accept_suggestion(group, [0, 1])
    accept_proposed(group, [0, 1, 3])
    by_cy = match rival {
      :other_order => accepting_proposed(group)
      :withdrawal => withdrawing(group)
      :leaving => Server.authors.leave(group.id)
    }

    racing = [(3, accepting_suggestion(group)), (2, by_cy)]
    simulate(only: [], () => {
      is_agreed = first_wins(group, racing)
      expect (group.paper().round?.final_suggestion is not none) == is_agreed
      expect (group.paper().stage is :final) == (is_agreed or rival is :other_order)
    })
  })
}

test "if two authors put the same order on offer at once, just one does" with scenarios {
  is_by_billing = each(true, false)
  play(() => {
    group = with_near_tie()
    call = suggesting(group, "Ann Bo Cy Di", [1])
    rebilling = Server.review.set_billing(seen_now(group), 1, true)
    racing = [(1, if is_by_billing { rebilling } else { copy call }), (3, call)]
    simulate(only: [], () => {
      expected: List<Text> = if not first_wins(group, racing) {
        ["", "Di"]
      } else if is_by_billing {
        [""]
      } else {
        ["", "Bo"]
      }

      expect acceptances(group) == expected
    })
  })
}
