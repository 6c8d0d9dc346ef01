# Reviews

## 2027-01-09, at db5b9e6
There are four bugs, in inviting and in how names are shown or copied. None of them changes a total, an order or an acceptance, or shows anyone a sheet.

### What was tried
- **The built server, with the largest paper:** 30 authors, 12 parts, and the longest names, title and reasons. Everyone joined, handed in and suggested at once, and then raced to accept all 30 suggestions. The server was killed once the totals were out, and again once the order was final. Just one order was final, and the ranking, shares and statement matched a model in exact fractions. The admin and a visitor were refused the paper. A relay that put off one address and refused another held up nobody else's mail.
- **The page, in scenes:** one sheet in two tabs, a sheet carried into a new round and a new plan, reloads, a double press with a lost reply, screens that were out of date, and addresses of rounds that don't exist.
- **Odd text:** a dozen ways to write a list of addresses, and names with accents, apostrophes, markup, line breaks and invisible characters, in exact ties and in what's copied.
- **In Chromium:** a paper's screens at 360 pixels, and the page's proved rules for marks, "Split evenly" and "Scale to 100", which held with seven authors.

### Bugs
1. **A coauthor in a list of invitations is dropped without a word.**
   - Input: the lead pastes or types `Bo Diaz <bo@example.com> and Cy Ng <cy@example.com>` into "Invite coauthors", and presses Invite.
   - Right: both are invited, or else nobody is and the lead is told why. NOTES.md says "If one address in a list can't be invited, nobody is, and the lead is told which and why." That's what happens for `bo@example.com cy@example.com`.
   - Seen: only Cy is invited, and there's no message. Bo gets no invitation, so the round opens without him, unless someone notices that he isn't listed. The first address is also lost with only a space or a Chinese comma (，) between the two, and in `ed@example.com and Fay Wu <fay@example.com>`.
2. **On a phone, one long name hides every figure in "Part by part".**
   - Input: one of four authors is called "María de los Ángeles Fernández Rodríguez de la Vega". Once the totals are out, open the paper on a screen 360 pixels wide, and scroll the table sideways.
   - Right: the figures can be read, since they're what authors check before they accept.
   - Seen: the column of names is wider than the table and stays on top, so no figure shows at either end of the scroll. It doesn't take a long word. The column is wider still for two authors called "Wei Wang", if one's address is wei.wang-2.postgrad.chemistry@example.com.
3. **Two names that look the same can be shown without their addresses.**
   - Input: one author is "Wei Wang". Before the round opens, another takes that name with a zero-width space (U+200B) inside it, which was done here by calling `account.rename`.
   - Right: the sheet adds both addresses, as NOTES.md says it does when "two authors are shown with the same name".
   - Seen: each part of the sheet has two rows that read "Wei Wang", with no address. So nobody can tell which of them gets the points, and an author could do this on purpose.
4. **A space after a name is copied into the final byline.**
   - Input: Bo saves his name as "Bo Bly " at /account, with the trailing space that a phone's keyboard adds. An order that bills him equally with ann becomes final. Press "Copy as text".
   - Right: `Bo Bly*, ann*, cy, di`, as the screen shows and everyone accepted. The copied statement has no such space.
   - Seen: `Bo Bly *, ann*, cy, di`, and two spaces after his name in the footnote. The LaTeX has `Bo Bly \thanks{…}`. The paper keeps that name, so he can't mend it.

### For the owner to decide
These are known gaps or may be deliberate. Each was tried, and could hurt someone.
- **With three authors, one round can give away each part of a sheet,** though the sheet's warning says that takes two. With weights of 10 and 1, Ann gives Cy 50 for each part and sees that he has 38.8%. If Bo gives points in tens, that can only be 70 and 30, which is what he gave.
- **A paper is stuck for good if its lead has gone.** With the lead's account disabled, Bo asked for another round. The others could then only look or leave, and the screen says that it's waiting for the lead.
- **One person can have two seats.** ann@example.com invited ann+2@example.com and opened a round, with no warning to the others. Each seat can give points to the other.
- **A name can add a line to the copied byline,** though not to the statement. A call to `account.rename` can save a line break followed by `* Bo did nothing`, which is then copied as if it were a footnote.
- **Small things.** A sheet with a blank field says "All 100 given", and is then refused with "This is required." A title with a 95-letter word makes the sheet and the form for a suggestion scroll sideways on a phone.

## 2027-01-09, a second review, at e8e9417
There are three more bugs, and the first can show a paper to the wrong person. None shows anyone a sheet, or miscounts one that was handed in. The code hasn't changed since the review above, so its four bugs are still open.

### What was tried
- **The built server, with Chromium and a mail relay:** inviting by keyboard as a lead who has earlier coauthors, nine windows at once, double clicks, Back after signing out, and mail for a title of emoji and control characters. A disabled account whose address has capitals got no mail. The server refused to start on data that was cut short.
- **A long history:** 45 rounds of 30 authors and 12 parts, after which the paper and a sheet still came in under 10 ms. A half-done sheet was kept while 28 others came in. It was handed in while the server was down, and was saved as typed after the restart.
- **In scenes:** two people at one computer, an account disabled partway through a sheet, an expired invitation from staff, one plan in two tabs, Back and reloads in forms and in a confirmation, and 600 random steps.
- **Other languages:** copying a byline in German, Chinese and Arabic browsers, twelve ways to type a number, and the alphabetical order of 35 surnames in three scripts.

### Bugs
1. **Pressing Enter in "Invite coauthors" can invite someone whose address the lead never typed.**
   - Input: Ann shares an earlier paper with Jo Hwang, hwang@example.com. On another paper she types `wang@example.com`, presses Enter, and presses Invite.
   - Right: wang@example.com is invited. She typed a whole address, and the field's own hint is "Type an address, and press Enter."
   - Seen: Hwang is invited and mailed, and Wang isn't. Hwang's name does show in the field before she presses Invite, but she never chose it. Pasting the address does the same.
   - The addresses needn't be alike. Typing `bo@example.com, cy@example.com,` with that last comma, and then Enter and Invite, invites Bo, Cy and also Hwang. So does a list that ends in a semicolon.
   - Between rounds, Ann can't undo it once Hwang joins. Hwang then reads round 1's shares and why it ended, and she can neither remove Hwang nor delete the paper.
2. **Authors' addresses are cut off on the screen where an order is accepted, even on a desktop.**
   - Input: the authors include alexandra.papadopoulou@imperial.ac.uk, and two called "Wei Wang", at wei.wang@postgrad.manchester.ac.uk and wei.wang@postgrad.plymouth.ac.uk. Once they've accepted, open the paper in a window 1,366 pixels wide.
   - Right: each address can be read. NOTES.md says that an author sees the authors' addresses, and that they're added for two with the same name. README.md's one safeguard against a second seat is to "check each other's addresses before they accept an order".
   - Seen: the list of acceptances shows about 18 characters of each, with no tooltip. Both Wei Wangs read `wei.wang@postgrad.…`, though the chart tells them apart. Alexandra's reads `alexandra.papadopo…`, and so does alexandra.papadopoulou+2@imperial.ac.uk. Neither is shown anywhere else on that screen. On a phone, the list of authors before a round cuts them off too.
3. **"Scale to 100" can reverse which of two coauthors gets more.**
   - Input: for one part, Ann types 2 for Bo, 75 for Cy and 74 for Di, and presses "Scale to 100".
   - Right: Cy gets at least as much as Di, as in 1, 50 and 49. Their exact shares are 49.7 and 49.0.
   - Seen: 1, 49 and 50. It's only a point, and she can see it before she hands the sheet in.

### For the owner to decide
Each was tried, and may be deliberate.
- **Points follow a part's row into the next round, whatever it's now called.** The plan's form can't move a part, so the lead swapped Experiments and Writing by retyping their names. Bo's next sheet then had his points for Experiments under Writing, and the reverse. It said "All 100 given" and was ready to hand in, with no word that it came from round 1 or that a part was renamed.
- **A suffix decides an exact tie.** By the rule of the last word, "Ann Abel Jr." follows Bo Diaz, and so loses first place. The screen calls that "alphabetical order".
- **An expired invitation from staff blocks its address, though anyone else may join.** Its owner can't create an account or get a reset link until staff act. So they can't answer an invitation to a paper either.
