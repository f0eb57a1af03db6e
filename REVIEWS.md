# Reviews

## 2027-01-09, at 65ecad1

### Bugs, worst first
1. **The My jersey tab does nothing, for anyone.**
   - Input: sign in as a player or an organizer, open Teams, and press **My jersey** in the top bar, or in the bottom bar on a phone.
   - Right answer: it opens the first screen, as each other tab opens its own. That's where a player orders, sees their number and payments, and chooses again when held.
   - What it did: it stayed on Teams, with no message. The tab has no `href`, and pressing it panics the page: "this link has data that doesn't fit in its address, such as an empty part of its path". The logo still leads home, but on a phone that's only an unlabeled ball. Seen on the built server in Chromium, at widths of 1280 and 390, and in the scene `ana.open_tab("/teams").click("My jersey")`.
2. **The printer's spreadsheet leaves a name that reads as a date unmarked, with no warning.**
   - Input: send a batch with the printed names Jun23, Jun 23, Jan 7, Mar-1 and 007, and press **Spreadsheet**.
   - Right answer: all five get a ' and are named on the batch's screen. NOTES.md promises that for a name that a spreadsheet could take for a number, and 3-1 gets it. Otherwise the printer may be shown a date in place of the name, and printing can't be undone.
   - What it did: only 007 was marked and warned of. The file has bare cells `JUN23`, `JUN 23`, `JAN 7` and `MAR-1`. I had no spreadsheet program to open it in. That such a cell is read as a date is from `stet doc csv.Writer.for_people`.

### For the owner to decide
Each of these follows NOTES.md, and I saw each happen.
- **Teammates who agree can be refused a swap.** Ana, Cy and Ben all wish 7, 8, 9, in that order of signup. Swapping Ana's 7 and Ben's 9 is refused, since Cy would get 7. This is the open question in NOTES.md.
- **One player can undo a swap alone, and the form invites it.** Jun, who wore 23, swaps it to Ana. His order form then says "Rank 23 first to keep last season's number." If he does, he takes it back. Ana is emailed, and the organizer isn't told.
- **A change that's been undone doesn't stop a swap.** With the confirmation open, Ben moves to the Eagles and back, and so to the back of the line. The swap is made, with the numbers shown. The ticket refuses one if his team "has changed since".
- **A new price can make a player unpaid without an email.** At 50%, Ben has paid ₱225. The Sando goes from ₱450 to ₱500, and he's now left out of the next batch for ₱25. No email tells him so before that batch is sent.

### What I tried, and found right
- **On the built server:** about 1,400 random swaps among 480 players, many returning or held, beside a model of my own. Who was offered, which swaps were refused and every number agreed, and no swap took over 5 ms. Then eight callers swapping at once through five kills and restarts, a visitor's calls, and a batch of 447.
- **Swaps on the page:** a double click, replies lost for two minutes, a teammate who cancels after being picked, an organizer who is demoted while confirming, a player whose order form is open or reloaded during the swap, and a restart before the emails go.
- **Money:** amounts such as 1,250, 12.50 and 1e3, a void and then an entry, lost replies to Record and Settle team, formulas and long references in the book's spreadsheet, and Payments with paging, a search and widths of 320 and 360.
- **Printing:** a ticked team that empties during the confirmation, and the printout of a team of 100.
- **Random steps** from eleven starting screens, about 300 each, in a copy with bug 1 worked around. Nothing else panicked.
- **The proofs:** in a copy, I halved the price that players are shown and that Settle team goes by, made Settle team always record cash, showed each player a teammate's number, and had a link keep the wrong old number. Every claim was still proved, so README.md now says that all of those are only tested.

## 2027-01-09, at be172de
The code hasn't changed since the review above, so its two bugs stand. This one looked elsewhere. None of the bugs below loses data or gives anyone a wrong number.

### Bugs, worst first
1. **The printer's spreadsheet adds a ' to a team's or a style's name, with no warning.**
   - Input: list the teams +63 Ballers and 3-1, and the style 2027-1. Send a batch with a jersey for each team in that style, and press **Spreadsheet**.
   - Right answer: the batch's screen names each of the three. NOTES.md says that it warns of each name that the spreadsheet marks. The printer can't tell the mark from part of the name.
   - What it did: the cells were `'+63 Ballers`, `'3-1` and `'2027-1`, and the screen had no warning. Seen in a scene, and the first on the built server too.
2. **After Back, Printing can go by the screen as it was left.**
   - Input: the down payment is 50%. Ana (Tigers) and Eli (Eagles) have paid, and Ben (Tigers) hasn't. Open Printing, and follow the link to Ben. Record his ₱450 from another session, and ten seconds later press Back. Wait until Ben is among the jerseys, and press **Send to print** and **Send**.
   - Right answer: the batch is sent. NOTES.md refuses one only for a change since the screen was opened, and nothing changed after Back.
   - What it did: "That wasn't saved, because this has changed since you opened it." Likewise, if it's Eli who pays while the organizer is away, five seconds before Back, the Eagles are ready but don't start ticked, and the batch goes without them. It depends on timing: the refusal came with 1 or 10 seconds between the payment and Back, and not with 5 or 30. Seen in scenes only.
3. **A name of 16 letters is refused if a space follows it.**
   - Input: on the order form, type `Dela Cruz Santos` and a space, which a phone's keyboard adds after a suggested word. Press **Place order**.
   - Right answer: it's accepted. NOTES.md's limit of 16 is on the name "as printed", and that space isn't printed.
   - What it did: "Use up to 16 letters, such as DELA CRUZ JR.", while the preview showed DELA CRUZ SANTOS. Without the space, it's accepted.
4. **Two teams can have names that differ only by an invisible character.**
   - Input: with Tigers listed, add `Tigers` followed by U+2800 (a blank Braille cell), or by U+0001.
   - Right answer: "Another team has that name.", as for a zero-width space. NOTES.md says that invisible characters make no difference.
   - What it did: both were added. Seen by calling the built server. An organizer would have to paste such a name.

### For the owner to decide
I saw each of these happen, and NOTES.md allows it or is silent. The first matters most, since it can't be undone.
- **A team that was unticked is ticked again, and gets printed.** On Printing, untick the Eagles, follow the link to an unpaid player, record their payment, and press Back. The Eagles are ticked again, with no notice. The confirmation asks "Send 3 jerseys to print?" and doesn't name the teams, and Send printed the Eagles' jersey. A reload ticks them again too.
- **An organizer's change to an order can leave its player unpaid without an email.** At 100%, Ana has paid ₱450 for a Sando. An organizer changes her style to a ₱700 Warmer, along with her size and printed name. She gets no email about any of it, and is now ₱250 short of the next batch.
- **An organizer can change who the book says recorded an entry.** Mae records ₱450, and then renames her own player to Admin. The entry and the book's spreadsheet now say that Admin recorded it, and Payments has two lines called Admin.
- **An old number of 00 is saved as 0, with no message.** Jun, who wore 00, is then told "Rank 0 first to keep it". He did, and took 0 from Ana, who had ordered before him.
- **Inviting someone again can demote them.** Mae is invited as an organizer. The form goes back to the role of player, so sending her a new link makes her a player, with no notice. A corrected name in that second invitation is ignored.
- **Spaces and marks in a printed name.** `DELA  CRUZ`, with two spaces, shows one on the screen and the printout, but has two in the spreadsheet. `‘Tol`, with the opening quote that a phone types, is refused as if it were too long, and so is a name with a no-break space.

### What I tried, and found right
- **Accounts, on the built server:** joining with capitals, a space, a wrong code, a reload halfway, a listed address or an open invitation. A stale invitation link, Back after signing out, and two admins demoting each other at once, 30 times. Restarts with ADMIN_EMAIL set to a demoted admin, a player and a new address.
- **Screens, in Chromium:** each at a width of 360, with names that have emoji, right-to-left text, HTML, a newline or 100 characters. Sorting, searching and filtering Players, dragging wishes by touch, addresses that lead nowhere, a printout in dark mode, and Manila's times on the sheet and in the book's spreadsheet.
- **Changes under an open screen:** a style or a team removed, or the player linked, while their order form is open. A batch that overtakes a cancel. An unticked team through an outage, a restart and signing in again.
- **Mail, in scenes:** with the relay down for three days after a batch, and a restart meanwhile, each player still got one email. Renaming a team after printing sent none, and its jerseys kept the old name.
- **Not tried:** a relay that refuses just some addresses, and the release, Docker and backup steps in README.md.
