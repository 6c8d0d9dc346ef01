# Byline

Byline is a web app in which coauthors settle the author order of a paper. The paper's lead lists the parts of the work and gives each a weight. Every author then privately divides a hundred points for each part among the others. When the last sheet of points is in, Byline proposes an order and points out near ties that might deserve equal billing. Any author can accept that order, suggest another or ask for another round. The first order that they all accept is final, and is ready to copy into the manuscript.

SPEC.md is the brief, and NOTES.md has the rest of the rules. If you're going to change the code, start with AGENTS.md.

## Settling a paper
You need Stet, and Node 22.15 or later. Run this in the project's folder, wait until it says to open http://127.0.0.1:8081, and do so.

    stet run --watch

The server needs no settings. It saves in data/, and prints its mail in the terminal instead of sending it. A round needs at least three authors, and this example has four. To play them all, use a browser profile for each, or sign out and in between them.

1. **Ann joins.** She presses "Create an account", enters ann@example.com, the name Ann Abel and the password `a-password`, and presses "Join". The terminal prints a code below "Your code to join". She enters that, and presses "Join" again.
2. **She starts the paper.** She presses "Start a paper" and enters the title Moss on Mars. She removes the parts "Ideas and design" and "Analysis", gives Experiments a weight of 70 and Writing 30, and presses "Start the paper".
3. **She invites the others.** She pastes `bo@example.com, cy@example.com, di@example.com` into "Invite coauthors", and presses "Invite". Bo Diaz, Cy Ng and Di Roy create their accounts as she did, and each presses "Join the paper".
4. **Everyone gives points.** Ann presses "Open round 1". Each author presses "Fill in my sheet" on the paper's screen, enters their two rows from this table, and presses "Hand in my sheet".

   | From | Part | To Ann | To Bo | To Cy | To Di |
   |-|-|-|-|-|-|
   | Ann | Experiments | | 60 | 30 | 10 |
   | Ann | Writing | | 20 | 40 | 40 |
   | Bo | Experiments | 20 | | 60 | 20 |
   | Bo | Writing | 80 | | 10 | 10 |
   | Cy | Experiments | 10 | 70 | | 20 |
   | Cy | Writing | 70 | 10 | | 20 |
   | Di | Experiments | 30 | 50 | 20 | |
   | Di | Writing | 60 | 10 | 30 | |

5. **The shares appear with the last sheet.** Bo has 34.5% of the credit, Ann 26.3%, Cy 25.3% and Di 14.0%, so that's the proposed order. Bo, for one, got 180 of the 400 points for Experiments and 40 of the 400 for Writing, and 0.7 × 45% + 0.3 × 10% is 34.5%.
6. **They agree.** Ann and Cy are in a near tie, so Di presses "Bill equally". Each author then opens the paper and presses "Accept this order", and it's final. "Copy as text" gives the byline:

       Bo Diaz, Ann Abel*, Cy Ng*, Di Roy
       * Ann Abel and Cy Ng contributed equally.

   "Copy the statement" gives who did what:

       Experiments: Bo Diaz (45.0%), Cy Ng (27.5%).
       Writing: Ann Abel (52.5%).
       Also contributed: Di Roy.

A list of invitations can also have entries such as `Cy Ng <cy@example.com>`, with double quotes around any name that has a comma. Semicolons, tabs and line breaks separate entries too, but a space or the word "and" doesn't.

## Known limits
- **One person can have two seats,** with accounts such as ann@example.com and ann+2@example.com. They can then give themselves points, and nobody is warned. So check each other's addresses before you accept an order.
- **With three authors, one round can give away each part of a sheet,** though the sheet warns that it takes two. That can happen if the weights are far apart, such as 10 and 1, and someone gives points in tens.
- **A paper is stuck if its lead has gone.** Nobody else can open a round or take over, so between rounds the others can only look or leave.
- **Two authors can seem to have the same name, with no addresses to tell them apart,** if one puts an invisible character such as a zero-width space in theirs.
- **A new sheet's points follow a part's row, whatever it's now called.** If the lead swaps two parts by retyping their names, your earlier points start under the wrong ones, with no warning.
- **"Scale to 100" can reverse two coauthors who are close.** It turns 2, 75 and 74 into 1, 49 and 50.
- **A sheet with a blank field can say "All 100 given",** and then be refused with "This is required." Enter 0 there.
- **A suffix can decide an exact tie,** since names are sorted by their last word. "Ann Abel Jr." follows Bo Diaz, and the screen calls that alphabetical order.
- **An expired invitation from staff blocks its address.** Until staff act, its owner can't create an account or get a reset link, and so can't join a paper.
- **Some addresses can have an account but can't be invited to a paper.** They have letters beyond A to Z or an unusual symbol or domain, as josé@example.com, a!b@example.com and bo@1.2.3.4 do.
- **A very long word in a title,** such as one of 95 letters, makes the sheet and the form for a suggestion scroll sideways on a phone.

## What's proved and what's only tested
`stet prove` checks the proofs, which cover every input, and `stet test` runs the tests. The proofs trust Stet's store and its sign-in. They say nothing about a call that crashes, or about data that was edited outside the server. In all of them, an author is an account.

### The brief's rules are proved
No call to the server can break these, even one that's added later (src/rules/ and src/ranking.stet). The one exception is the upgrade that gives old rounds their authors' names.
- **Nobody gives points to themselves.** A saved sheet gives the others exactly a hundred points for each part, and an author's total is the same whatever is on their own sheet. That sheet can still change their place, since it moves the others' totals. The safeguard is that everyone has to accept the order.
- **Totals appear only when every sheet is in.** They're the weighted sums of that round's sheets, and they don't change afterward.
- **The proposed order runs from the highest total to the lowest,** with any senior author last. The near ties are exactly the other neighbors who are within the margin. That equal totals are in alphabetical order is only tested.
- **An order is final exactly when all the authors have accepted that same order in the same round.** Nobody accepts for someone else, no change makes two orders final, and a final paper never changes.

### These are proved too
- **Every call keeps the other rules on saved data** in src/rules/. They say who may change a paper or a sheet, that joining takes an invitation, and that leaving settles nothing. They also cover what a round keeps, its suggestions and acceptances, and the daily limits, though a future call that changed several papers might count only once.
- **Today's requests are taken when they should be.** That covers opening and ending a round, handing in a valid sheet, suggesting, accepting, withdrawing a suggestion and leaving. A sheet or a suggestion is saved as it was sent, a change of billing changes only its own tie, and deleting a paper deletes just its own rounds and sheets.
- **What the page is sent matches what's saved.** That covers a paper's plan and the actions on offer, its rounds and shares, an author's own sheet, the order and the count of acceptances in the list of papers, and who is named in a statement, with what figures. It's only tested that an author isn't refused these, and that their lists leave nothing out.
- **Sheets are private.** Until the last one is in, what's on a sheet makes no difference to what anyone else is sent about papers (src/secrecy.stet). After that, it shows only through the saved points of each author, and NOTES.md says what those can give away. Three authors aren't sent the table of parts or a statement, but it's only tested that nothing else sends their points for each part. A mail's text doesn't depend on any round or sheet.
- **A stranger can't tell that a paper exists** by any call that names it, apart from answering their own invitation (src/strangers.stet).
- **The page has two proved calculations.** Adding marks to a byline keeps its names in order and marks just those who are billed equally, and "Split evenly" and "Scale to 100" give the others exactly a hundred points. It's only tested that those points are even or in proportion, that separate groups get different marks, and that tidying a name's spaces changes nothing else in it.

The proofs on privacy and strangers are for today's calls. A test fails if a new call has none and isn't listed as exempt, as those for accounts and staff are, but it doesn't check that a proof tries every argument. They don't cover how long a reply takes or which mail goes to whom, and whoever can read the server's data folder can read the sheets.

### These are checked on every change, but not proved
Only staff set someone else's profile, and its address never changes. The lead is an author, and an open round has its paper's plan and authors, with no invitation waiting. In the proposed order, equal billing is only for near ties, and no suggestion's number is above its round's count of them.

### The rest is only tested
- Tests cover what the page puts into its calculations, and what it draws, sends and copies, including a statement's wording and the example above. They measure layout in Chromium alone.
- They cover starting a paper, changing its plan or its roles, and joining it. They also cover reading the addresses that the lead types, and matching each to the right account.
- They cover privacy through the whole server over several rounds, though some scenes reach some writes only as refusals. That includes that your own papers tell you nothing of anyone else's, and that only staff can tell whether an address has an account.
- They cover accounts, who is mailed, the limit on authors, the sequence of suggestions, a new sheet's start from the last, upgrades from earlier releases, races, lost replies and crashes. A disabled account's mail can't be stopped once the relay is being handed it.

## Stet's parts
The page uses Stet's look, data table, dialogs, menus, toasts, avatars, drafts and MultiSelect, and extra/sortable for a suggested order. It leaves out the data table's grid, since a sheet needs sliders and a balance for each part, and tabs, since a paper is only ever at one stage and its orders are there to be compared. Stet has no charts here, so the bars are plain CSS.

## Putting it online
Stet's pages are experimental, and `stet doc KNOWN.pages` lists their known bugs.

For a hosting service, run `stet release --verify --target x86_64-linux-gnu` and then `stet deploy docker`, which adds a Dockerfile and out/backup. Ship everything in out/, and give it these settings. `stet doc DEPLOY BACKUPS` has the rest.
- HOST=0.0.0.0 serves other machines, and PORT is 8080 by default. HOSTS lists the names that people call it by, separated by commas, such as notes.example.com or a router's nas.lan or nas.fritz.box. The server refuses any other, apart from an address or a local name such as localhost.
- STET_BEHIND_PROXY=https says that a proxy in front of it handles TLS. With no proxy, as on a local network, set it to `none`. Passwords and cookies then travel unencrypted.
- DATA is the folder that it saves in, which has to be on a disk that lasts. After the first start, set DATA_THERE=1, so that it won't start empty if that disk is missing. Back it up with `out/backup --from FOLDER --to NEW_FOLDER`, and never with cp.
- ADMIN_EMAIL and ADMIN_PASSWORD add an admin. Use an address that's yours, since its mail can reset the password. If no admin can sign in, a new address adds another.
- SMTP is the mail relay's HOST:PORT, and SMTP_LOGIN is user:password@HOST if it needs a login. MAIL_FROM is the sender's address, and SITE_URL is where a mail's links lead.

Anyone can join, unless share/joining.stet says otherwise. An admin is optional. At /people, staff invite members and disable them, and admins give roles and can demote or disable each other.

The first start on data from before rounds kept names gives every round its authors' current names, so back it up first: the earlier release won't start on it afterward. If the server stops then because its memory is full, give it more, and the next start does the rest.

Data from before suggestions needs no upgrade, but back it up too, since that release refuses what this one saves. A paper that's still open in a tab from that release asks for a reload.

Statements aren't saved, so papers that were already final get theirs with no upgrade. A tab from the release before them shows one once it's reloaded.
