// How the saved data may change. `State.rules` holds every change to these, whatever made it. `was`
// is none for a row that's being added, and `now` is none for one that's being deleted.
//
// Each subject has a file in rules/. `State.rules` goes through them in this order, and calls each
// rule by the name that it has there.
part rules/upgrade
part rules/profiles
part rules/authors
part rules/rounds
part rules/sheets
part rules/orders
part rules/allowances

import time
import server/private_rows
import ../share/sheet { Sheet }
import ./allowance { Allowance }
import ./paper { Paper }
import ./ranking { are_complete, rank, Ranking }
import ./roles { Role }
import ./round { Order, PastRound, Proposal, Round, Suggestion }
import ./state { State }
