# Notes

## Open questions
None.

## Rules that always hold
### Who may see and do what
- **A visitor** can join and sign in, and sees no paper.
- **Anyone who is signed in** can start a paper, and is its lead and its first author. They can't tell that anyone else's paper exists.
- **Someone who is invited** sees the paper's title and its lead, and can join or decline.
- **An author** sees the paper, its authors and their addresses, its rounds, who has handed in a sheet and who has accepted. They fill in their own sheet, propose equal billing, suggest another order, and accept any of the orders on offer or ask for another round.
- **The lead** is an author who also sets the parts and their weights, invites people, names a senior author, and opens and calls off rounds. Their sheet and their acceptance count the same as anyone's.
- **The site's staff and admins** look after accounts. That shows them no paper and no sheet.

### Sheets and totals
- Nobody gives points to themselves, so an author's own sheet never changes their own total.
- A sheet gives exactly a hundred points for each part.
- Only its author sees a sheet, hands it in or changes it. Nobody learns what's on another's, except through the totals.
- Totals appear only when every sheet is in, and come from that round's own sheets and weights. After that, no sheet, total or share changes, whatever is suggested.
- A round's parts, weights, authors and their names don't change once it's open.
- Someone's leaving never brings out totals or makes an order final.

### Agreeing
- The orders on offer are a round's proposed one and its standing suggestions. Each lists every author of the round exactly once and nobody else, with any senior author last and billed equally with nobody. No two have the same sequence and the same billing.
- An order is final only when every author has accepted that very order, with that billing, in the same round. A paper has at most one.
- Nobody is ever overridden for being silent, even if their account is disabled. There's no deadline, so the paper waits.
- Nobody accepts for someone else, and an acceptance counts only for the order that it was given to. It stands until that order's billing changes, that suggestion is withdrawn or the round ends.
- An author has at most one standing suggestion. Nobody edits it, and only its maker withdraws it.
- A final order never changes. The names in its byline are exactly those that every author accepted.
- A copied byline has the names as the screen shows them, on one line, with no footnotes but those for equal billing.
- An earlier round stays on record as it ended, with who ended it and the suggestions that were standing. None carries into the next round.

### The contribution statement
- A statement names every author of the final order, and nobody else.
- Its figures are the final round's. It's the same for every author, whatever their browser's language, and never changes.
- A paper with three authors has none, since it would give away their sheets, and private sheets come first.

### Authors
- Nobody becomes an author without being invited at their own address and choosing to join, and no account is listed twice.
- An invitation goes only to an address that the lead typed, pasted or picked.
- Either every new address in a list is invited, or none is and the lead is told which entry is wrong, and why.
- Only the lead changes the parts and their weights, withdraws someone else's invitation, or opens or calls off a round.
- Any author but the lead may leave at any time before the order is final. They need no reason, and no daily limit refuses it.
- Once the first round has opened, nobody can be taken off a paper. They can only leave it themselves.

### On the screen
- Wherever a paper lists its authors or invitations, each address is whole, on several lines if need be. That holds at every stage, in an earlier round's record, and on a screen 360 pixels wide.
- On such a screen, each figure in "Part by part" can be read beside its author's name, whatever that is. The table may scroll sideways, but no author's name or address makes the page do so.

## Other rules
- A paper has 1 to 12 parts with different names, and up to 30 authors, counting those who are invited. A weight is a whole number from 1 to 100, and counts in proportion to the others.
- A round needs at least three authors, since two could only give each other every point.
- A round can't open while an invitation is unanswered, so that nobody is left out by being slow. The lead can withdraw it.
- An author is an account. One person with two accounts can have two seats, and two daily allowances.
- Authors join only between rounds, and that's also when the lead hands the paper to another author, as they have to before leaving. Someone who has left sees nothing of it, and someone who joins sees its earlier rounds.
- Leaving during a round ends it, as the confirmation says. It stays on record as it stood, saying who left. If any sheet was missing, even the leaver's, its totals are never worked out.
- An author can change their sheet until the last one is in. A new round's sheet starts from their last one, for each part that's still there, if the authors are the same.
- An author who did a part alone still has to give its hundred points away. Their sheet suggests splitting those evenly.
- A sheet can change its author's place, since it moves the totals of those next to them. The safeguard is that everyone has to accept the order.
- Totals are shown, though they say something about the sheets, and the sheet warns of each way:
  - A very high or low figure can show what everyone gave. If someone gets nothing for a part, everyone gave them nothing.
  - Comparing two rounds shows the change of an author who was alone in making one.
  - With three authors, the totals give away each sheet's weighted average, and two rounds with the same sheets and different weights give away each part. The credit for each part would give away the sheets at once, so it isn't shown, and they get no contribution statement.
- A share is an author's part of all the weighted points. It's shown to one decimal place, but the order and the near ties go by the exact totals.
- Before a round, the lead can name one senior author, who is listed last whatever their credit and is in no near tie. They give and get points like anyone else.
- A near tie is two neighbors in the order whose shares differ by no more than the paper's margin, which the lead sets from 0 to 5 percentage points.
- Authors whose totals are exactly equal are listed by the last word of their names as the round opened, whatever its case or accents, and start with equal billing.
- Any author can add or remove equal billing for a near tie in the proposed order. Everyone then has to accept that order again. A run of equally billed neighbors shares one mark, even if its ends are further apart than the margin.
- From when a round's totals are out until it's final or has ended, any author can suggest an order, with equal billing for any neighbors and a reason of up to 1,000 characters that isn't blank. Making it accepts it for them.
- The form for a suggestion starts from the proposed order and its billing. When an author is moved, two neighbors are billed equally only if they shared a mark before the move. A reload starts the form over, and quotes any reason that was typed.
- A suggestion or a change of billing that would duplicate an order on offer is refused, saying which.
- An author can accept any number of the orders on offer, and the first that everyone has accepted is final at once. They're warned if their acceptance would make one final.
- Until an order is final, a suggestion's maker can withdraw it, after confirming. It goes with its acceptances, and they can make another. An acceptance that was meant for it is refused, even if the same has been suggested again.
- Suggestions follow the proposed order, oldest first. Each shows its byline, maker and reason, who has accepted it, and how far each author moves from the proposed order. The shares, the chart and the near ties are always those of the totals.
- A suggestion that's final heads the paper's screen, with whose it was and why, and is the order that's copied and listed. The orders that weren't agreed follow it, marked so and with no copy buttons.
- Once an order is final, a contribution statement follows it, with a button that copies it as text. A paper with a single part or with three authors has none, and a line in its place says why. If both apply, it gives the single part as the reason. An earlier round's record has neither.
  - It has a line for each part, in the paper's order of parts, as in `Writing: Ann Abel (40.0%), Bo Diaz (30.0%).` That names each author who got at least an even share of the part's points, with their share of it to one decimal place. A half rounds up.
  - Names run from the most points to the fewest, for a senior author too, and equal points follow the final order. Who is named, and in what order, goes by the exact points. So with over ten authors, it can tell apart two whose figures are the same, which the owner accepts.
  - Anyone who is named for no part goes on a last line, in the final order, as in `Also contributed: Cy Ng, Di Roy.` If there's nobody, that line is left out.
  - Names are as in the byline, without marks for equal billing. A part's name is spaced in the same way.
- In a byline and its footnotes, on the screen and in both copied forms, a name has no space at either end, and each run of spaces, tabs or line breaks inside it is one space. A lone space of a special kind, such as a no-break or an ideographic one, is kept as it is. The saved name stays as it was typed.
- In a byline, a comma stays on the same line as the name before it.
- Until an order is final, the list of papers has the proposed one, and counts the most acceptances that any order on offer has. It's an author's turn while any order with that many lacks theirs.
- One request for another round, with a reason, ends the round, even if it's from someone who had accepted. The lead then opens the next.
- The lead can call off a round until its last sheet is in. Its totals are never worked out.
- The lead can delete a paper before its first round, or once every other author has left.
- Anyone can change their own name. A round keeps the names that it opened with, wherever it's shown, and its paper uses those while it's open or final. Between rounds a paper shows current names, and the next round takes those. A mail names the lead as they're called when it's sent.
- A round that was saved before rounds kept names has those that its authors had at the upgrade.
- If two authors are shown with the same name, a paper's screens add their addresses, apart from in the byline and the contribution statement.
- In "Invite coauthors", Enter takes what was typed or pasted, and adds nobody if there's nothing. Earlier coauthors are offered below that, and one is picked only by a click or a tap, or by the arrow keys and then Enter.
- An entry that holds two different addresses is refused, even if one of them couldn't be invited by itself. Anything with characters before an @ and a dotted domain after it counts as one, so `Bo@Home <bo@example.com>` has only one.
- People are mailed when they're invited, and when someone else opens a round, hands in its last sheet, suggests an order, ends the round or makes an order final. So is the lead when the last invitation is answered, and anyone whose acceptance is undone by someone else's change of billing or withdrawal. No mail has points, totals, an order or a reason in it.
- A disabled account keeps its seat, and is sent no mail about papers, even mail that was already waiting. Enabling it resumes new mail only. To the lead, inviting its address looks like inviting any other.
- In a day, which ends at midnight UTC, one account can send 100 invitations, start 50 papers, open 50 rounds, make 50 suggestions and make 50 changes of billing that undo an acceptance. No limit refuses accepting, or withdrawing a suggestion.
