# Notes

## Rules that always hold
### Numbers
1. No two teammates ever get the same number.
2. A player only ever gets one of the three numbers that they ranked.
3. A returning player who ranks their old number first gets it, unless it has been printed, or a teammate who signed up earlier has the same right to it.
4. Everyone else is served in order of signup, and gets their best wish that's left. Nobody can move up the line, and no two orders share a place in it.
5. A player whose three wishes are taken is held out of the batch. Nobody else is held, so one whose wish comes free gets it without choosing again.
6. A player has one order or one jersey, and never both or two.
7. The order form's forecast is what saving would give at that moment. It never uses a teammate's wishes, and so gives none away.
8. A swap happens for both players or for neither. Right after it, each has the number that the confirmation showed, and nobody else's has changed.
9. Recording money or sending a batch never changes anyone's number.

### Printing
10. A jersey is printed with the team, style, size and name that were ordered, and the number that the order was given. No jersey is sent without its down payment.
11. Once a batch is sent, its jerseys never change, none is added, and nobody's later order can take their numbers. Only its pickup note can change.
12. A batch is only for the teams that its confirmation named, and has just the jerseys that the organizer saw on them. They had been shown who on those teams is held or unpaid, and every returning player with no order. It has all of a team's ready orders, or none of them. An order is ready if it has a number and its down payment.
13. Each name in the printer's spreadsheet, whether on the back, a team's or a style's, is just as the printer's message has it, or else is in the warning.

### Money
14. An entry in the book is a payment or a refund, and says who recorded it and when. It's never edited or deleted. Voiding it is for good, and leaves it listed with who voided it and when.
15. A player's paid is their payments less their refunds, leaving out the void ones. It's never below zero.
16. Only recording or voiding an entry changes the league's paid. That always equals the sum over players, and the sum over organizers.
17. Money stays with its player through any change to their order. Linking keeps both players' entries, and a player with any entry can't be removed.

### Who may see and do what
- **A visitor** can only sign in, join or reset a password.
- **A player** can place, change and cancel their own order until it's sent to print. They see the teams and the styles, and each team's players with their numbers, styles and printed names. They see their own entries, with the notes and who recorded them. They aren't shown anyone else's size, wishes, email address or money, though a wish can be guessed from the number that someone gets, and a missing down payment from a batch that leaves them out.
- **An organizer** is a player too. Only an organizer can list teams, styles and players, record last season's numbers, place, change or cancel someone else's order, swap two teammates' numbers, record or void an entry, set the down payment, and send a batch. They see every order, email address and entry.
- **An admin** is an organizer who can also give out roles, and can demote or disable another admin.

## Other rules
### Orders and numbers
- Any player can order for any team. They pick three numbers from 0 to 99 that aren't printed, even ones that teammates have for now, so nobody can order for a team that has 98 printed.
- A player sees their number at once. Until it's sent to print, it can change whenever a teammate's order or old number does.
- Choosing again keeps your place in line, so an early signup can take a later teammate's number. Moving to another team, or canceling and ordering again, goes to the back.
- An old number follows its player to any team. It isn't saved for them until they order, so a batch can print it for a teammate. There's no 00, so an old number that's typed as two or more zeros alone is refused, and 07 is 7.
- A forecast skips wishes that are printed or kept by a returning teammate. For a player who is giving up their old number, it's unsure if the next wish is that number or is with an earlier signup. A wish that was printed after it was picked has to be dropped before new wishes can be saved, and the form says so. The rest of the order can be corrected without that.
- A held player's screen, and each email about their order or their money, say once that they're held, that they'll get a wish that comes free, and that they can choose again or cancel. No screen says otherwise.
- A swap is for two teammates who each have a number that hasn't been sent to print, whatever they've paid, and one of them may be the organizer. It changes only their wishes: the new number comes first, and then the earlier wishes in order, printed or not, without repeats, up to three in all. It's refused, with the reason, if a third teammate would get either number by rule 3 or 4, or if either player's team, wishes or number isn't what it was when the confirmation opened.

### Names
- A name on a jersey is printed in capitals. As printed, it has up to 16 letters, digits, spaces and the marks . , - and '. Spaces at either end are dropped, and invisible letters are refused. A letter and its accent that are pasted as two characters become one, and are refused if Unicode doesn't compose them.
- A player's, a team's or a style's name has to show something. A team's or a style's also can't have a line break or another control character, or read the same as another team's or style's, whatever its capitals, extra spaces and zero-width characters. A blank name that's already saved has to be corrected before its entry is edited or linked, but a saved control character can stay until the name itself is edited.

### Teams, styles and players
- Editing a team or a style, price included, changes the orders that are waiting. A team or a player with an order or a jersey can't be removed, and nor can a style that a waiting order uses.
- An account is one player. Whoever joins with a listed player's email address becomes that player, and a matching name isn't enough. For a child, a second jersey or someone with no email, an organizer lists another player and orders for them.
- Addresses that sign-in treats as one, such as PEÑA@ and peña@, are one player's. A pair that's already saved stays listed twice, until an organizer links them or removes one. A new account gets the entry that's spelled as it is.
- An organizer can link a listed player to an account, unless both have ordered. The listed name and old number are kept, and the organizer is first shown what the account will lose.
- Disabling an account doesn't cancel its order or stop a batch. While the order is waiting, unpaid or held, People says so with a link to it, and Printing marks it. Neither the printer nor the players see that mark.

### Batches
- Printing opens with every ready team ticked, apart from those that have been unticked in that browser tab. An untick lasts through other screens, Back, a reload and signing in again, until the team is ticked or that tab sends a batch. A team that becomes ready while the screen is open appears unticked, and one with nothing ready can't be ticked.
- The confirmation names each ticked team, and each ready team that's left for later, with their counts of jerseys.
- A batch is refused only if it's empty, if a ticked team's jerseys, its held players or who is unpaid on it have changed since the organizer opened the screen or last changed a tick, or if a returning player with no order wasn't listed when they pressed Send. They can then look and send again.
- The spreadsheet adds a ' to a name that could be taken for a number or a formula, such as 007, -JUN- or the team +63 Ballers, and to a name on the back that has both a digit and any other character, such as JUN23 or '23. The batch's screen lists each such name on the back, and then each such team and style once, and says which it is.

### Payments
- An entry is whole pesos from 1 to 99,999, in cash or by GCash, with an optional note of up to 100 characters. Recording or voiding one is refused if that player's entries have changed since the organizer was shown them.
- A player's price is their order's current price, even if it's held, or their jersey's price when it was sent, or else zero. A shortfall is due, and an excess is credit. In a total, one player's credit never lowers another's due.
- The down payment is one whole percentage for the league, from 0 to 100, and starts at 0. An order needs that share of its price, rounded up to a peso. Until it has that, its player's screen, order form and emails say how much more it needs, and promise no printing.
- An order that has a number but lacks its down payment is unpaid. It keeps its place and its number, and rosters show it as waiting.
- Settle team records a payment for each member who owes, whether they're waiting, held or printed, all with one method and note. It's refused if who owes or how much has changed since it was shown, or if nobody owes.
- An organizer's cash and GCash are the payments that they recorded less their refunds, so either can be below zero. A void comes off the line of whoever recorded the entry. Someone who is no longer an organizer keeps their line.
- The book's spreadsheet has a row for each entry, void ones included. Its Counts column adds up to the league's paid.
- On Payments, a player's name looks like a link. On a phone, a player takes two or three lines, with their team and all four figures. A name is never cut short, so a very long one takes more.

### Emails
- Only players with an account get emails. One is sent two minutes after the last change to their number, their team, their pickup note or their paid, or after a batch for their team leaves them out as unpaid. That includes an order that's canceled for them, and an order or money that a link gives them.
- Nobody is emailed about their own change. A player's own change to their order drops an email that's waiting about that order, but not one about their paid, and the other way round.

### Seasons
- The data is for one season. A new season starts from an empty data folder.
