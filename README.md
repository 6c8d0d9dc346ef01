# Byline

A web app in which coauthors settle the author order of a paper. The lead lists the parts of the work and weights them. Every author privately divides a hundred points per part among the others. When the last sheet is in, Byline proposes an order and points out near ties, for which anyone can propose equal billing. Any author can also suggest another order beside it, or ask for another round. The first order that every author accepts is final. It comes with a statement of who did what, to copy, unless the paper has a single part or only three authors.

SPEC.md is the brief. NOTES.md has who may do what, and the rest of the rules.

## Running it
    stet run --watch    # serves it at http://127.0.0.1:8081, and needs Node 22.15 or later
    stet test           # checks the code and runs its tests
    stet prove          # proves the claims
    stet accept         # records the saved types, after they change
    stet release        # writes a release of the server, with the page in it, to out/

It starts with no settings and no data, and then prints its mail, including the code to join. A round needs three authors, so to try one, join from three browser profiles.

Anyone can join, unless share/joining.stet says otherwise. An admin is optional. At /people, staff invite members and disable them, and admins give roles and can demote or disable each other. Neither role can see other people's papers.

An author is an account, and one person could hold two, such as ann@example.com and ann+2@example.com. They could then give themselves points, so authors should check each other's addresses before they accept an order.

To invite several people at once, separate their addresses with commas, as in `bo@example.com, Cy Ng <cy@example.com>`. Semicolons, tabs and line breaks work too, but a space or the word "and" doesn't. If a name has a comma in it, put the name in double quotes. If any entry isn't an address, or has two different ones, nobody in the list is invited and the lead is told why.

An address with letters beyond A to Z, such as josé@example.com, can have an account but can't be invited to a paper. Nor can one with an unusual symbol or domain, such as a!b@example.com or bo@1.2.3.4.

## What's proved
The proofs trust Stet's store and its sign-in, and say nothing about a call that crashes.

### Saved data
No call to the server can break these rules, even one that's added later, and they're also checked on every change (src/rules.stet). Their one exception is the upgrade that gives an earlier release's rounds their authors' current names (src/upgrade.stet). They don't vouch for data that was edited outside the server.
- A saved sheet gives exactly a hundred points for each part, and none to its author. Only that author saves it, and only while its round has no totals. They count as having handed in from then on, and not before.
- A round has totals only when every author's sheet is saved. Its ranking is the one that those sheets, its weights and its senior author give, and it doesn't change afterward.
- Nobody accepts for someone else. An acceptance stands until its own order's billing changes, its suggestion is withdrawn or the round ends, and doesn't carry over to another order.
- A paper counts as final exactly when all its authors have accepted one and the same order on offer. No change makes two orders final, and a final paper never changes.
- A suggestion lists each of its round's authors exactly once and nobody else, with any senior author last and billed equally with nobody. No change makes two orders on offer the same, or gives an author two suggestions.
- A suggestion is made after the totals are out, in its maker's own name and with their acceptance alone. Its number is never used again in that round. It's never edited, and only its maker can withdraw it.
- The proposed order's equal billing starts with just the exact ties, apart from any with the senior author, and the round records who last changed it.
- A round opens with the names that its authors have then. Those don't change, and nor do its parts, weights and authors. A round that ends stays on record as it stood until its paper is deleted, with who ended it, when, and whether they did so by leaving.
- When an author leaves, any open round ends, so nobody's leaving brings out totals or makes an order final.
- A stranger can't change a paper. Only the lead changes its plan, invites people, withdraws someone else's invitation, or opens a round. Before the totals are out, anyone else can only end a round by leaving.
- Nobody becomes an author of someone else's paper without being invited and joining, or is listed twice. Once its first round has opened, nobody can take someone else off a paper. An author here is an account. Reading the addresses that the lead types, and matching each to the right account, is only tested.
- Starting a paper, opening a round, making a suggestion, inviting, and undoing an acceptance by changing the billing each count against the caller's daily limit. No count passes its limit, or goes down during its day. A call that changed several papers might count only once, though there's no such call today.

### The ranking
These hold for any complete set of valid sheets (src/ranking.stet), and so for every order that's proposed.
- An author's points for each part are the sum of what the others gave them, and their total adds those up by weight. Whatever they put on their own sheet, they get the same points and the same total, out of the same whole. Their sheet can still change their place, since it moves the others' totals.
- The order lists each author exactly once. It runs from the highest total to the lowest, with any senior author last. Equal totals keep the order of the round's list of authors. Putting that list in alphabetical order is only tested.
- The near ties are exactly the neighbors who are within the margin, apart from the senior author.

### Requests
These are claims on today's mutations, so a new one needs its own. An author "may answer" from when a round's totals are out until it's final or has ended.
- A valid sheet is taken while its round is collecting, unless it's an edit of one that has changed since. What's saved is what was sent, and the last one brings the totals.
- An acceptance of the proposed order is taken exactly when its author may answer, and the round and the billing that they saw are still the current ones.
- A change of billing changes only the tie that it names, and only if the rest is as its author saw it. It's refused if it would duplicate a suggestion.
- A suggestion is taken exactly when its author may answer in the round that it names, has none standing and has some of the day's allowance left, and its order is valid and isn't on offer yet. What's saved is what was sent.
- Accepting a suggestion works exactly when its author may answer and that very suggestion is standing. Withdrawing it works then too, for its maker alone. Neither touches another order or its acceptances.
- A round opens exactly when the lead asks, between rounds, with three authors or more, no unanswered invitation, some of the day's allowance left, and the plan and authors that they saw. It's called off, or another is asked for, exactly when NOTES.md allows that.
- Leaving works for exactly the authors who aren't the lead, whenever the order isn't final, and takes them off the paper.
- Deleting a paper deletes its rounds and sheets, and no other paper's.

### What's sent to the page
These say that a reply is right if it's sent. It's only tested that an author isn't refused their own paper or sheet, and that their lists leave out no paper, invitation or earlier round.
- A round is sent as it's saved, whether it's the current one or an earlier one: its order, ties, billing, suggestions and acceptances, which suggestion is final, and its authors' names and addresses.
- Each share, and the credit for each part, is the saved figure to the nearest tenth of a percent. With three authors, the credit for each part is left out.
- The list of papers shows the suggestion that's final, or else the proposed order. Once the totals are out, it counts the most acceptances that any order on offer has. It's then an author's turn exactly when an order with that many lacks theirs.
- That list, and a paper's own list of authors, use the round's names while there is one, and the current names otherwise.
- A paper has a contribution statement exactly when it's final, with several parts and over three authors. Any other final paper gives the reason (src/statement.stet).
  - It depends on the saved paper alone, so it's the same for every author and never changes.
  - It names every author of the final order and nobody else, by the round's names.
  - Each part's line has just those with at least an even share of its points, each with their share to the nearest tenth of a percent. They run from the most points to the fewest, and equal points follow the final order. Those named for no part come last, in the final order.
  - Its wording, on the screen and as copied, is only tested.
- An author is sent the sheet that they handed in. In the current round, it comes with the authors in the same order as its points.
- A paper's screen is sent its saved plan, and just the actions that the author's role and the paper's stage allow.

### In the page
Only these two calculations are proved. What the screens put into them, and draw or copy from them, is only tested.
- Adding marks to a byline keeps its names in order. Just those who are billed equally get a mark, which they share with that neighbor. Each name's spaces are tidied on the way, and that this changes nothing else in it is only tested.
- "Split evenly" and "Scale to 100" give exactly a hundred points, with none for the author. That they're even, or in proportion, is only tested.

### Secrets
- Only three functions can look inside a saved sheet: the one that shows it to its author, the one that works out the totals as a sheet is handed in, and the rules. And only handing one in can make a saved sheet, so no other code can test a guess against someone's. The compiler checks both, even for code that's added later. It doesn't stop code from comparing two saved sheets, which is left to the next two rules.
- Until the last sheet is in, what's on a sheet makes no difference to any reply or refusal that someone else gets about papers, or to anything else in the app's tables (src/secrecy.stet).
- After that, it shows only through the saved ranking. That has each author's exact points for each part, which would give away the sheets of three authors. It's proved that their table of parts and their statement are left out, and only tested that nothing else sends those points. NOTES.md says what the totals themselves can give away.
- A call that names a paper, from anyone who isn't its author, changes nothing and is refused just as if there were no such paper (src/strangers.stet). The one exception is an answer to their own invitation. Their lists have only their own papers, invitations and coauthors.
- The text of each kind of mail doesn't depend on any round or sheet.

secrecy.stet and strangers.stet have a proof for each of today's calls about papers, so a new call needs its own. src/routes.tests fails if one is missing, unless it lists that call as exempt, as it does those for accounts and staff. It doesn't check that a proof tries every argument.

The proofs don't cover how long a reply takes, or which mail goes to whom. Whoever can read the server's data folder can read the sheets.

## What's checked as it runs
A change that broke one of these would be refused, but it isn't proved that none tries.
- Only staff set someone else's profile, and a profile's address never changes. Invitations go by that address.
- The lead is an author. An open round has its paper's plan and authors, and no invitation is waiting. In the proposed order, equal billing is only for near ties. No suggestion's number is above its round's count of them.

## What's only tested
- That the other requests do what they ask: starting a paper, changing its plan, inviting, joining and changing roles.
- That the page sends what's on the screen, and draws what it's sent, including the chart, a sheet's balances, telling namesakes apart, different marks for different groups, the form for a suggestion, how far each author moves, the warning before an order is final, where a byline's lines break, and the text that's copied, including a statement's wording and figures.
- That just those whom the lead typed, pasted or picked are invited (invite_form.tests), and that an entry with two addresses is refused, whatever is between them (invitations.tests).
- That a name is copied as the screen shows it, however it's spaced, and can't add a line (manuscript.tests, in src/ and site/src/).
- That addresses are whole, and that each figure in "Part by part" can be read beside its author's name (legibility.tests). That's measured in Chromium alone, at 360 pixels, and for addresses at 1,366 too.
- That suggestions stay oldest first, and that the refusal of a duplicate names the right order.
- That what someone is sent about their own papers doesn't depend on anyone else's, and that only staff can tell whether an address has an account.
- Secrecy through the whole server, over several rounds and changes of authors. Each scene is played with two different secrets and the replies are compared (access.tests, secrecy.tests and strangers.tests). In some scenes, some writes are only reached as refusals.
- That an upgrade finds every round that has no names, on a store that the earlier release wrote, and that a round from before suggestions can take them.
- That a disabled account gets no mail about papers, and that a lead can't tell so by inviting it. A mail that the relay is already being handed can't be stopped.
- Accounts, who else is mailed, the limit on a paper's authors, a new sheet's start from the last, and what happens in races, lost replies and crashes.

## Where things are
- src/ is the server. Start with paper.stet and round.stet for the data, rules.stet for how it may change, access.stet for who may do what, allowance.stet for how much, ranking.stet for the sums, and statement.stet for who did what. routes.stet lists the files that the page calls, upgrade.stet brings an earlier release's data up to date, and secrecy.stet and strangers.stet are only proofs. The .tests files beside them drive the real page too.
- site/ is the page, which starts in site/src/app.stet. share/ has the types that both sides check.
- The page uses Stet's look, data table, dialogs, menus, toasts, avatars, drafts and MultiSelect, and extra/sortable for a suggested order. It leaves out the data table's grid, since a sheet needs sliders and a balance for each part, and tabs, since a paper is only ever at one stage and its orders are there to be compared. Stet has no charts here, so the bars are plain CSS.

## Putting it online
Stet's pages are experimental, and `stet doc KNOWN.pages` lists their known bugs.

For a hosting service, run `stet release --verify --target x86_64-linux-gnu` and then `stet deploy docker`, which adds a Dockerfile and out/backup. Ship everything in out/, and give it these settings. `stet doc DEPLOY BACKUPS` has the rest.
- HOST=0.0.0.0 serves other machines, and PORT is 8080 by default. HOSTS lists the names that people call it by, separated by commas, such as notes.example.com or a router's nas.lan or nas.fritz.box. The server refuses any other, apart from an address or a local name such as localhost.
- STET_BEHIND_PROXY=https says that a proxy in front of it handles TLS. With no proxy, as on a local network, set it to `none`. Passwords and cookies then travel unencrypted.
- DATA is the folder that it saves in, which has to be on a disk that lasts. After the first start, set DATA_THERE=1, so that it won't start empty if that disk is missing. Back it up with `out/backup --from FOLDER --to NEW_FOLDER`, and never with cp.
- ADMIN_EMAIL and ADMIN_PASSWORD add an admin. Use an address that's yours, since its mail can reset the password. If no admin can sign in, a new address adds another.
- SMTP is the mail relay's HOST:PORT, and SMTP_LOGIN is user:password@HOST if it needs a login. MAIL_FROM is the sender's address, and SITE_URL is where a mail's links lead.

The first start on data from before rounds kept names adds them to every round, so back it up first: the earlier release won't start on it afterward. If the server stops then because its memory is full, give it more, and the next start does the rest.

Data from before suggestions needs no upgrade, but back it up too, since that release refuses what this one saves. A paper that's still open in a tab from that release asks for a reload.

Statements aren't saved, so papers that were already final get theirs with no upgrade. A tab from the release before them shows one once it's reloaded.
