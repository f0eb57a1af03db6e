# Notes

## Open questions
There are none.

## Rules that always hold
### Numbers
1. No two teammates ever get the same number.
2. A player only ever gets one of the three numbers that they ranked.
3. A returning player who ranks their old number first gets it, unless it has been printed, or a teammate who signed up earlier has the same right to it.
4. Everyone else is served in order of signup, and gets their best wish that's left. Nobody can move up the line, and no two orders share a place in it.
5. A player whose three wishes are taken is held out of the batch. Nobody else is held, so one whose wish comes free gets it without choosing again.
6. Once a jersey is sent to print, it never changes, and nobody's later order can take its number.
7. A player has one order or one jersey, and never both or two.
8. A batch is only for the teams that its confirmation named, and has just the jerseys that the organizer saw on them. They had been shown who on those teams is held or unpaid, and every returning player with no order. It has all of a team's ready orders, or none of them. An order is ready if it has a number and its down payment.
9. A jersey is printed with the team, style, size and name that were ordered, and the number that the order was given.
10. Once a batch is sent, no jersey is added to it, and only its pickup note can change.
11. Each name in the printer's spreadsheet, whether on the back, a team's or a style's, is just as the printer's message has it, or else is in the warning.
12. The order form's forecast is what saving would give at that moment. It never uses a teammate's wishes, and so gives none away.

### Money
13. An entry in the book is a payment or a refund, and says who recorded it and when. It's never edited or deleted. Voiding it is for good, and leaves it listed with who voided it and when.
14. A player's paid is their payments less their refunds, leaving out the void ones. It's never below zero.
15. Only recording or voiding an entry changes the league's paid. That always equals the sum over players, and the sum over organizers.
16. Money stays with its player through any change to their order. Linking keeps both players' entries, and a player with any entry can't be removed.
17. No jersey is sent without its down payment. A later refund, void or new percentage never changes a sent jersey.
18. Recording money or sending a batch never changes anyone's number.

### Swaps
19. A swap happens for both players or for neither.
20. Right after a swap, each of the two has the number that the confirmation showed, and nobody else's has changed.

### Who may see and do what
- **A visitor** can only sign in, join or reset a password.
- **A player** can place, change and cancel their own order until it's sent to print. They see the teams and the styles, and each team's players with their numbers, styles and printed names. They see their own entries, with the notes and who recorded them. They aren't shown anyone else's size, wishes, email address or money, though a wish can be guessed from the number that someone gets, and a missing down payment from a batch that leaves them out.
- **An organizer** is a player too. Only an organizer can list teams, styles and players, record last season's numbers, order for someone else, swap two teammates' numbers, record or void an entry, set the down payment, and send a batch. They see every order, email address and entry.
- **An admin** is an organizer who can also give out roles.

## Other rules
- A number is provisional until it's sent to print. A player sees it at once, and it can change whenever a teammate's order or old number does.
- A forecast skips wishes that are printed or kept by a returning teammate. For a player who is giving up their old number, it's unsure if the next wish is that number or is with an earlier signup. A wish that was printed after it was picked still has to be dropped before the form can save new wishes, and it says so.
- Choosing again keeps your place in line, so an early signup can take a later teammate's number until it's printed. Moving to another team, or canceling and ordering again, goes to the back.
- An old number follows its player to any team. It isn't saved for them until they order, so a batch can print it for a teammate.
- Numbers run from 0 to 99, with no 00. An old number that's typed as two or more zeros alone is refused, and 07 is 7. Everyone picks three that aren't printed, so nobody can order for a team that has 98 printed.
- A player can wish for a number that a teammate has for now. A held player can still correct the rest of their order.
- An organizer can swap the numbers of two teammates who each have one that hasn't been sent to print, whatever they've paid. **Swap number** is on the screen that shows such an order, the organizer's own included.
- A swap makes each one's new number their first wish, followed by their earlier wishes in order, without repeats, up to three in all. A backup that has been printed stays among them. Only the wishes change, so both keep their places in line, and the new numbers are provisional like any other.
- A swap is refused if a third teammate would get either number by rule 3 or 4, since it never beats their claim. The organizer is told who, and why.
- A swap's confirmation keeps the numbers that it opened with. The swap is refused if either player's team, wishes or number is no longer what it was then, and the organizer can go back and pick again. Any other change, such as a size, a name or a payment, doesn't stop it and is kept.
- A held player's screen, and each email about their order or their money, say once that they're held, that they'll get a wish that comes free, and that they can choose again or cancel. No screen says otherwise, and no screen or email promises printing that the down payment would stop.
- Anyone with an email address may join, and any player can order for any team. An organizer can change or cancel an order that doesn't belong.
- A batch has every jersey that's ready on the teams that the organizer ticks. Its confirmation names each of those, and each ready team that's left for later, with their counts of jerseys. It can't be undone, and the app doesn't contact the printer itself.
- A team that an organizer unticks stays unticked in that browser tab, through other screens, Back, a reload and signing in again, until they tick it or send a batch. A batch that's refused, or that's sent from another tab, leaves it so.
- The other teams that are ready when the printing screen opens start ticked. One that appears later doesn't, until the screen is next opened. A team with nothing ready can't be ticked, so no batch is for it.
- A batch is refused only if a ticked team's jerseys, its held players or who is unpaid on it have changed since the organizer opened the screen or last changed a tick, or if a returning player with no order wasn't listed when they pressed Send. They can then look and send again. Money that moves nobody in or out doesn't stop it.
- A name is printed in capitals. As printed, it has up to 16 letters, digits, spaces and the marks . , - and '. Spaces at either end aren't counted, saved or printed. Invisible letters are refused. A letter and its accent that are pasted as two characters are counted, saved and printed as one, and refused if Unicode doesn't compose them.
- The spreadsheet adds a ' to a name that could be taken for a number or a formula, such as 007, -JUN- or the team +63 Ballers. A name on the back also gets one if it has both a digit and any other character, as JUN23 and '23 do. The batch's screen warns of each, and says whether it's a name on the back, a team or a style. It lists a team or a style once. The message and the printout have no added marks.
- Editing a team or a style, price included, changes the orders that are waiting, but not the jerseys that have been sent.
- A player's, a team's or a style's name has to show something. A blank one that's already saved still loads, and has to be corrected when that entry is next edited, or before that listed player is linked.
- A new or edited name for a team or a style can't have a line break or another control character, a tab included. One that's already saved still loads, and can stay while that team's colors or that style's price is edited.
- Two teams can't share a name, and nor can two styles. Capitals, extra spaces and invisible characters make no difference. A team or a player with an order or a jersey can't be removed, and nor can a style that a waiting order uses.
- An account is one player. Whoever joins with a listed player's email address becomes that player, and a matching name isn't enough. For a child, a second jersey or someone with no email, an organizer lists another player and orders for them.
- Addresses that sign-in treats as one, such as PEÑA@ and peña@, are one player's. A pair that's already saved stays listed twice, until an organizer links them or removes one. A new account gets the entry that's spelled as it is.
- An organizer can link a listed player to an account, unless both have ordered. The listed name and old number are kept, and the organizer is first shown what the account will lose.
- Disabling an account doesn't cancel its order. While that's waiting, unpaid or held, People says so with a link to it, and the printing screen marks it. The printer's sheet has no such mark, players never see it, and it doesn't stop a batch.
- Only players with an account get emails. One is sent two minutes after the last change to their number, their team, their pickup note or their paid, or after a batch for their team leaves them out as unpaid, unless they did that themselves. That includes an order that's canceled for them, and an order or money that a link gives them. A new price or percentage sends none.
- A player's own change to their order drops an email that's waiting about that order, but not one about their paid, and the other way round.
- The app keeps the book, and takes no money itself. An entry is whole pesos from 1 to 99,999, in cash or by GCash, with an optional note of up to 100 characters.
- Recording or voiding an entry is refused if that player's entries have changed since the organizer was shown them, or if it would take their paid below zero.
- A player's price is their order's current price, even if it's held, or their jersey's price when it was sent, or else zero. A shortfall is due, and an excess is credit. In a total, one player's credit never lowers another's due.
- On Payments, a player's name looks like a link. On a phone, a player takes two or three lines, with their team and all four figures. A name is never cut short, so a very long one takes more.
- Settle team records a payment for each member who owes, whether they're waiting, held or printed, all with one method and note. It's refused if who owes or how much has changed since it was shown, or if nobody owes.
- An organizer's cash and GCash are the payments that they recorded less their refunds, so either can be below zero. A void comes off the line of whoever recorded the entry. Someone who is no longer an organizer keeps their line.
- The book's spreadsheet has a row for each entry, void ones included. Its Counts column adds up to the league's paid.
- The down payment is one whole percentage for the league, from 0 to 100, and starts at 0. It's set under Setup. An order needs that share of its price, rounded up to a peso.
- An order that has a number but has paid less is unpaid. A batch leaves it out, and prints the rest of its team. It isn't held: it keeps its place and its number like any waiting order, and rosters show it as waiting. Until any order has its down payment, held or not, its player's screen, order form and emails say how much more it needs.
- The data is for one season. A new season starts from an empty data folder.
