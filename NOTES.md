# Notes

## Rules that always hold
### Who may see and do what
- **A visitor** can join and sign in, and sees no paper.
- **Anyone who is signed in** can start a paper, and is its lead and its first author. They can't tell that anyone else's paper exists.
- **Someone who is invited** sees the paper's title and its lead, and can join or decline.
- **An author** sees the paper, its authors and their addresses, all its rounds, who has handed in a sheet and who has accepted. They fill in their own sheet, propose equal billing, suggest another order, and accept any of the orders on offer or ask for another round.
- **The lead** is an author whose sheet and acceptance count the same as anyone's. Only they set the parts and their weights, invite people, withdraw someone else's invitation, name a senior author, and open or call off a round.
- **The site's staff and admins** look after accounts. That shows them no paper and no sheet.

### Joining and leaving
- Nobody becomes an author without being invited at their own address and choosing to join, which is only between rounds. No account is listed twice.
- An invitation goes only to an address that the lead typed, pasted or picked. Either every new address in a list is invited, or none is and the lead is told which entry is wrong, and why.
- Once the first round has opened, nobody can be taken off a paper.
- Any author but the lead may leave at any time before the order is final, with no reason and no daily limit, and then sees nothing of the paper. The lead first has to hand it to another author, between rounds. Leaving during a round ends it, as the confirmation says, so it never brings out totals or makes an order final.

### Rounds, sheets and totals
- A round's parts, weights and authors don't change once it's open.
- A round keeps the names that its authors had when it opened, wherever it's shown, though anyone can change their own. Its paper uses those while it's open or final, so a final byline has exactly the names that every author accepted. Between rounds, a paper shows current names.
- A sheet gives exactly a hundred points for each part, and none to its author, so it never changes their own total.
- Only its author sees a sheet, hands it in or changes it, which they can until the last one is in. Nobody learns what's on another's, except through the totals.
- Totals appear only when every sheet is in, and come from that round's own sheets and weights. After that, no sheet, total, share or near tie changes.
- An earlier round stays on record as it stood, with who ended it, whether they did so by leaving, and the suggestions that were standing. None of those carries into the next round. If any sheet was missing, its totals are never worked out.

### Agreeing
- The orders on offer are a round's proposed one and its standing suggestions. Each lists every author of the round exactly once and nobody else, with any senior author last and billed equally with nobody.
- No two orders on offer have the same sequence and the same billing. A suggestion or a change of billing that would duplicate one is refused, saying which.
- An author has at most one standing suggestion. Nobody edits it, and only its maker withdraws it.
- Nobody accepts for someone else, and an acceptance counts only for the order that it was given to. It stands until that order's billing changes, that suggestion is withdrawn or the round ends.
- An order is final only when every author has accepted that very order, with that billing, in the same round. A paper has at most one, and it never changes.
- Nobody is ever overridden for being silent, even if their account is disabled. There's no deadline, so the paper waits.

### What's shown and copied
- A name is spaced the same in a byline, its footnotes and a statement, on the screen and in every copy, and so is a part's name in a statement. It has no space at either end, and each run of spaces, tabs or line breaks is one space, though a lone special one, such as a no-break or an ideographic space, is kept. So a copied byline is one line, with no footnotes but those for equal billing.
- A contribution statement names every author of the final order and nobody else, with the final round's figures. It's the same for every author, whatever their browser's language, and never changes.
- A paper with three authors has no statement and doesn't show the credit for each part, since either would give away their sheets.
- Wherever a paper lists its authors or invitations, each address is whole, on several lines if need be. That holds at every stage, in an earlier round's record, and on a screen 360 pixels wide.
- On such a screen, each figure in "Part by part" can be read beside its author's name, whatever that is. The table may scroll sideways, but no author's name or address makes the page do so.

## Other rules
### Setting up
- A paper has 1 to 12 parts with different names, and up to 30 authors, counting those who are invited. A weight is a whole number from 1 to 100, and counts in proportion to the others.
- In "Invite coauthors", Enter takes what was typed or pasted, and adds nobody if there's nothing. Earlier coauthors are offered below that, and one is picked only by a click or a tap, or by the arrow keys and then Enter.
- An entry that holds two different addresses is refused, even if one of them couldn't be invited by itself. Anything with characters before an @ and a dotted domain after it counts as one, so `Bo@Home <bo@example.com>` has only one.
- Before a round, the lead can name one senior author, who is listed last whatever their credit and is in no near tie. They give and get points like anyone else.
- A round can't open while an invitation is unanswered, so that nobody is left out by being slow.
- The lead can delete a paper before its first round, or once every other author has left.

### Sheets and totals
- A new round's sheet starts from its author's last one, for each part that's still there, if the authors are the same.
- An author who did a part alone still has to give its hundred points away. Their sheet suggests splitting those evenly.
- The lead can call off a round until its last sheet is in.
- Totals are shown, though they say something about the sheets, and the sheet warns of these ways:
  - A very high or low figure can show what everyone gave. If someone gets nothing for a part, everyone gave them nothing.
  - Comparing two rounds shows the change of an author who was alone in making one.
  - With three authors, the totals give away each sheet's weighted average, and two rounds with the same sheets and different weights give away each part.
- A share is an author's part of all the weighted points. It's shown to one decimal place, but the order and the near ties go by the exact totals.
- A near tie is two neighbors in the order whose shares differ by no more than the paper's margin, which the lead sets from 0 to 5 percentage points.
- Authors whose totals are exactly equal are listed by the last word of their names, whatever its case or accents, and start with equal billing.

### Orders on offer
- Any author can add or remove equal billing for a near tie in the proposed order. A run of equally billed neighbors shares one mark, even if its ends are further apart than the margin.
- From when a round's totals are out until it's final or has ended, any author can suggest an order, with equal billing for any neighbors and a reason of up to 1,000 characters that isn't blank. Making it accepts it for them.
- The form for a suggestion starts from the proposed order and its billing. When an author is moved, two neighbors are billed equally only if they shared a mark before the move. A reload starts the form over, and quotes any reason that was typed.
- Suggestions follow the proposed order, oldest first. Each shows its byline, maker and reason, who has accepted it, and how far each author moves from the proposed order.
- An author can accept any number of the orders on offer, and the first that everyone has accepted is final at once. They're warned if their acceptance would make one final.
- Until an order is final, a suggestion's maker can withdraw it, after confirming, and can then make another. An acceptance that was meant for it is refused, even if the same has been suggested again.
- One request for another round, with a reason, ends the round, even if it's from someone who had accepted. The lead then opens the next.
- Until an order is final, the list of papers has the proposed one, and counts the most acceptances that any order on offer has. It's an author's turn while any order with that many lacks theirs.

### The final order
- A suggestion that's final heads the paper's screen, with whose it was and why, and is the order that's copied and listed. The orders that weren't agreed follow it, marked so and with no copy buttons.
- A contribution statement follows the final order, with a button that copies it as text. A paper with a single part has none. A line in its place says why a paper has none, and gives the single part as the reason if there are also three authors. An earlier round's record has neither.
  - It has a line for each part, in the paper's order of parts, as in `Writing: Ann Abel (40.0%), Bo Diaz (30.0%).` That names each author who got at least an even share of the part's points, with their share of it to one decimal place, and with no mark for equal billing. A half rounds up.
  - Names run from the most points to the fewest, for a senior author too, and equal points follow the final order. Who is named, and in what order, goes by the exact points. So with over ten authors, it can tell apart two whose figures are the same, which the owner accepts.
  - Anyone who is named for no part goes on a last line, in the final order, as in `Also contributed: Cy Ng, Di Roy.` If there's nobody, that line is left out.

### Names, mail and daily limits
- If two authors are shown with the same name, whatever its case or spacing, a paper's screens add their addresses, apart from in the byline and the contribution statement.
- In a byline, a comma stays on the same line as the name before it.
- People are mailed when they're invited, and when someone else opens a round, hands in its last sheet, suggests an order, ends the round or makes an order final. So is the lead when the last invitation is answered, and anyone whose acceptance is undone by someone else's change of billing or withdrawal.
- A mail names the lead as they're called when it's sent, with plain spaces. No mail has points, totals, an order or a reason in it.
- A disabled account keeps its seat, and is sent no mail about papers, even mail that was already waiting. Enabling it resumes new mail only. To the lead, inviting its address looks like inviting any other.
- In a day, which ends at midnight UTC, one account can send 100 invitations, start 50 papers, open 50 rounds, make 50 suggestions and make 50 changes of billing that undo an acceptance. No limit refuses accepting, or withdrawing a suggestion.
