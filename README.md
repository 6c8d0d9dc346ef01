# Byline

A web app in which coauthors settle the author order of a paper. The lead lists the parts of the work and weights them. Every author privately divides a hundred points per part among the others. When the last sheet is in, Byline proposes an order and points out near ties, for which anyone can propose equal billing. The order is final when every author has accepted the same round, and any of them can ask for another instead.

SPEC.md is the brief. NOTES.md has the open questions, who may do what, and the rest of the rules.

## Running it
    stet run --watch    # serves it at http://127.0.0.1:8081, and needs Node 22.15 or later
    stet test           # checks the code and runs its tests
    stet prove          # proves the claims
    stet accept         # records the saved types, after they change
    stet release        # writes a release of the server, with the page in it, to out/

It starts with no settings and no data, and then prints its mail, including the code to join. A round needs three authors, so to try one, join from three browser profiles.

Anyone can join, unless share/joining.stet says otherwise. An admin is optional. At /people, staff invite members and disable them, and admins give roles and can demote or disable each other. Neither role can see other people's papers.

## What's proved
No call to the server can break these. They're also checked on every change (src/rules.stet), and the proofs trust Stet's store.
- A saved sheet gives exactly a hundred points for each part, and none to its author. Only that author saves it, and only while its round has no totals.
- A round has totals only when every author's sheet is saved, and they don't change afterward.
- Nobody accepts for someone else, and nobody's acceptance carries over to another round or through someone else's change of billing. A paper counts as final exactly when all its authors have accepted, and then it never changes.
- A round's parts, weights and authors don't change. A round that ends stays on record until its paper is deleted.
- A stranger can't change a paper. Only the lead changes its plan, invites people or opens a round.
- Nobody becomes an author of someone else's paper without being invited and joining. Once a round has opened, nobody can take someone else off it.

These are proved for any complete set of valid sheets (src/ranking.stet):
- Each author's total is the weighted sum of what the others gave them. Their own sheet doesn't come into it, or into the sum of all the totals.
- The order runs from the highest total to the lowest, with any senior author last.
- The near ties are exactly the neighbors who are within the margin, apart from the senior author.

The compiler checks that only three functions can look inside a saved sheet: one for its own author, one that totals a complete set, and the rules. It's also proved that "Split evenly" and "Scale to 100" work out a hundred points, with none for the author.

## What's only tested
- That the server accepts what it should, saves the sheet that was sent, and hands the right sheets and weights to the ranking.
- That an acceptance is refused if the round or the billing isn't the one that was on the author's screen.
- That no reply tells a stranger about a paper, or a coauthor about a sheet beyond what the totals say. Each scene is played with two different secrets and the replies are compared (src/access.tests), which reaches some writes only as refusals.
- Everything on the screens, including the rounded shares, the credit for each part, the alphabetical order of exact ties and the text that's copied.
- The mail, the limits, a new sheet's start from the last, and what happens in races, lost replies and crashes.

Whoever can read the server's data folder can read the sheets.

## Where things are
- src/ is the server. Start with paper.stet and round.stet for the data, rules.stet for how it may change, access.stet for who may do what, and ranking.stet for the sums. routes.stet lists the files that the page calls. The .tests files beside them drive the real page too.
- site/ is the page, which starts in site/src/app.stet. share/ has the types that both sides check.
- The page uses Stet's look, data table, dialogs, menus, toasts, avatars, drafts and MultiSelect. It leaves out extra/sortable, since the author order is worked out and never dragged, and the order of the parts counts for nothing. It leaves out the data table's grid, since a sheet needs sliders and a balance for each part, and tabs, since a paper is only ever at one stage. Stet has no charts here, so the bars are plain CSS.

## Putting it online
Stet's pages are experimental, and `stet doc KNOWN.pages` lists their known bugs.

For a hosting service, run `stet release --verify --target x86_64-linux-gnu` and then `stet deploy docker`, which adds a Dockerfile and out/backup. Ship everything in out/, and give it these settings. `stet doc DEPLOY BACKUPS` has the rest.
- HOST=0.0.0.0 serves other machines, and PORT is 8080 by default. HOSTS lists the names that people call it by, separated by commas, such as notes.example.com or a router's nas.lan or nas.fritz.box. The server refuses any other, apart from an address or a local name such as localhost.
- STET_BEHIND_PROXY=https says that a proxy in front of it handles TLS. With no proxy, as on a local network, set it to `none`. Passwords and cookies then travel unencrypted.
- DATA is the folder that it saves in, which has to be on a disk that lasts. After the first start, set DATA_THERE=1, so that it won't start empty if that disk is missing. Back it up with `out/backup --from FOLDER --to NEW_FOLDER`, and never with cp.
- ADMIN_EMAIL and ADMIN_PASSWORD add an admin. Use an address that's yours, since its mail can reset the password. If no admin can sign in, a new address adds another.
- SMTP is the mail relay's HOST:PORT, and SMTP_LOGIN is user:password@HOST if it needs a login. MAIL_FROM is the sender's address, and SITE_URL is where a mail's links lead.
