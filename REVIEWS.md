# Reviews

## 2027-01-09, at 65ecad1

### Bugs, worst first
1. **The My jersey tab does nothing, for anyone.**
   - Input: sign in as a player or an organizer, open Teams, and press **My jersey** in the top bar, or in the bottom bar on a phone.
   - Right answer: it opens the first screen, as each other tab opens its own. That's where a player orders, sees their number and payments, and chooses again when held.
   - What it did: it stayed on Teams, with no message. The tab has no `href`, and pressing it panics the page: "this link has data that doesn't fit in its address, such as an empty part of its path". The logo still leads home, but on a phone that's only an unlabeled ball. Seen on the built server in Chromium, at widths of 1280 and 390, and in the scene `ana.open_tab("/teams").click("My jersey")`.
2. **The printer's spreadsheet leaves a name that reads as a date unmarked, with no warning.**
   - Input: send a batch with the printed names Jun23, Jun 23, Jan 7, Mar-1 and 007, and press **Spreadsheet**.
   - Right answer: all five get a ' and are named on the batch's screen. NOTES.md promises that for a name that a spreadsheet could take for a number, and 3-1 gets it. Otherwise the printer may be shown a date in place of the name, and printing can't be undone.
   - What it did: only 007 was marked and warned of. The file has bare cells `JUN23`, `JUN 23`, `JAN 7` and `MAR-1`. I had no spreadsheet program to open it in. That such a cell is read as a date is from `stet doc csv.Writer.for_people`.

### For the owner to decide
Each of these follows NOTES.md, and I saw each happen.
- **Teammates who agree can be refused a swap.** Ana, Cy and Ben all wish 7, 8, 9, in that order of signup. Swapping Ana's 7 and Ben's 9 is refused, since Cy would get 7. This is the open question in NOTES.md.
- **One player can undo a swap alone, and the form invites it.** Jun, who wore 23, swaps it to Ana. His order form then says "Rank 23 first to keep last season's number." If he does, he takes it back. Ana is emailed, and the organizer isn't told.
- **A change that's been undone doesn't stop a swap.** With the confirmation open, Ben moves to the Eagles and back, and so to the back of the line. The swap is made, with the numbers shown. The ticket refuses one if his team "has changed since".
- **A new price can make a player unpaid without an email.** At 50%, Ben has paid ₱225. The Sando goes from ₱450 to ₱500, and he's now left out of the next batch for ₱25. No email tells him so before that batch is sent.

### What I tried, and found right
- **On the built server:** about 1,400 random swaps among 480 players, many returning or held, beside a model of my own. Who was offered, which swaps were refused and every number agreed, and no swap took over 5 ms. Then eight callers swapping at once through five kills and restarts, a visitor's calls, and a batch of 447.
- **Swaps on the page:** a double click, replies lost for two minutes, a teammate who cancels after being picked, an organizer who is demoted while confirming, a player whose order form is open or reloaded during the swap, and a restart before the emails go.
- **Money:** amounts such as 1,250, 12.50 and 1e3, a void and then an entry, lost replies to Record and Settle team, formulas and long references in the book's spreadsheet, and Payments with paging, a search and widths of 320 and 360.
- **Printing:** a ticked team that empties during the confirmation, and the printout of a team of 100.
- **Random steps** from eleven starting screens, about 300 each, in a copy with bug 1 worked around. Nothing else panicked.
- **The proofs:** in a copy, I halved the price that players are shown and that Settle team goes by, made Settle team always record cash, showed each player a teammate's number, and had a link keep the wrong old number. Every claim was still proved, so README.md now says that all of those are only tested.
