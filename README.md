# Liga Jerseys

Liga Jerseys is a web app that takes a neighborhood basketball league's uniform order, and settles who wears which number.

Each player chooses a team, a style, a size and a name for the back, and ranks three numbers. A returning player keeps their old number if they rank it first, and everyone else is served in order of signup. A player whose three numbers are all taken is *held* until one comes free or they choose again. An organizer sends the orders to print in batches, which makes their numbers final, and latecomers choose from what remains.

The app also keeps a book of who has paid, and emails players when someone else changes their number or their payments. It takes no money, and it doesn't contact the printer.

[SPEC.md](SPEC.md) is the brief. [NOTES.md](NOTES.md) has the rules, including those on which the brief is silent.

## An example
Two teammates both want number 7. Ana orders first, but Jun wore it last season.

Start the app from this folder. It begins with no data, and adds you as its admin.

    ADMIN_EMAIL=you@example.com ADMIN_PASSWORD=a-long-password stet run --watch

1. Open http://127.0.0.1:8081, and sign in with that address and password.
2. Open **Setup**. Press **Add a team**, name it Tigers, and press **Save**. Then press **Add a style**, name it Sando, give it a price of 450, and press **Save**.
3. Open the same address in a private window, where you'll be Ana. Press **Create an account**, enter ana@example.com, the name Ana and a long password, and press **Join**. `stet run` prints mail instead of sending it, so copy the code from your terminal, and press **Join** again.
4. As Ana, press **Order your jersey**. Choose the Tigers and size M, and type Ana as the name on the back. Pick 7, 8 and 9, in that order, and press **Place order**. Her screen says "Number 7, for now".
5. Back in your own window, open **Players** and press **Add players**. Enter the name Jun, with 7 as last season's number. Press **Add**, and then **Done**.
6. Jun has no account, so order for him. Press his name, and then **Order for Jun**. Choose the Tigers and size L, type Jun, pick 7, 10 and 11, and press **Place order**. He gets 7, and Ana's screen changes to "Number 8, for now".
7. Open **Printing**, press **Send to print**, and confirm with **Send**. That can't be undone.
8. Press **Copy as a message**. This is the sheet that you would paste into a chat with the printer:

```
Batch 1: 2 jerseys

Tigers (Royal blue with gold trim)
#7 JUN / L / Sando
#8 ANA / M / Sando
Sando (sleeveless, plain): 1 × M, 1 × L
```

The same screen gives the sheet as a spreadsheet or a printout. The message and the printout have every name exactly. The spreadsheet puts a ' before a name that could be misread, such as 007, and the screen warns you of each one.

## What else an organizer can do
- **Take a down payment.** Set a percentage under **Setup**, and a batch then leaves out any order that has paid less.
- **Keep the book.** Under **Payments**, record each player's payments and refunds, or settle a whole team at once.
- **Leave a team for later.** Untick it under **Printing** before you send the batch.
- **Swap two teammates' numbers** before they're printed. Open one of them under **Players**, and press **Swap number**.
- **Say where to pick the jerseys up.** Enter that on the batch's screen, and its players are told.

Anyone with an email address can join as a player. An admin makes other people organizers, under **People**.

## Known limits
- Just after you press Back to return to Printing, it can go by the screen as you left it. A team that became ready meanwhile may start unticked, or the batch may be refused once. Reloading the page avoids that.
- Inviting someone a second time gives them the role that the form shows, which starts as player, so it can demote an invited organizer. A corrected name in that invitation is ignored.
- No email tells a player that a new price or percentage has left them short of the down payment. Nor is one sent when an organizer changes their style, size or printed name.
- A swap is refused if a third teammate has a better claim to either number, even when the two players agree.
- One player can undo a swap alone, by ranking their earlier number first if they have the better claim to it. The order form even suggests that to a returning player, and the organizer isn't told.
- A change that has been undone doesn't stop a swap. A player who left the team and came back while you were confirming is still swapped.
- The book shows each organizer's current name, so one who renames themselves changes the name on their old entries.
- The spreadsheet doesn't mark a team or a style that looks like a date with a word in it, such as Mar 1, so it may be shown as a date.
- Two teams or styles can have names that look the same, if one has a pasted blank such as the empty Braille cell (U+2800).
- Two spaces in a row in a printed name show as one on the screen and the printout, but the spreadsheet has both.
- A printed name with an opening quote, as in ‘Tol, or with a no-break space is refused as if it were too long.

## What's proved
These proofs are about the server: what it works out, accepts and saves. What the screens and emails show, and that the page sends just what it showed, are only tested.

**Numbers** (src/numbering.stet, src/lineup.stet and src/rosters.stet)
- No two teammates are given the same number. Nobody is given one that's been sent to print, or that they didn't rank.
- A returning player who ranks their old number first gets it, unless it's printed or an earlier teammate has the same right.
- Everyone else is served in order of signup. A player only misses a wish if it's printed, kept by a returning player, or given to someone who signed up earlier. They're only held if they miss all three.
- An order keeps its place in line, or goes to the back. No two orders share a place.
- Sending a batch, recording or voiding an entry, and settling a team change nobody's number.
- The board of numbers has every number that's printed or that a teammate has, and names the right player beside each.

**Orders** (src/orders.stet and src/rules.stet)
- Placing, changing or canceling an order is accepted whenever it's allowed, and only then. It saves what was asked for, and touches nobody else's order.
- Nobody has both an order and a jersey.
- An order's player, team and style can't be removed. Nor can a jersey's player, team and batch.
- A new printed name has to pass the check that it fits on a jersey. A new name for a player, a team or a style has to pass the check that it isn't blank, and a team's or a style's the check that it has no line break or other control character. The checks themselves are only tested, as are dropping the spaces at a printed name's ends, joining accents to their letters and putting a name in capitals.

**Swaps** (src/swaps.stet)
- A swap is only made between two teammates who both have a waiting number. Each must still have the team, wishes and number that were confirmed.
- Each gets the other's number as their first wish, followed by their earlier wishes. The rest of their orders, their old numbers and their money stay as they were.
- Each then has the other's number, and no other teammate's changes. This relies on a check on every call, which refuses the swap if a third teammate would get either number.
- A swap that's up to date is always made if no other teammate would rather have one of the two numbers. Whether it's made when one would is only tested, as are who is offered and the reason for a refusal.

**Printing** (src/batches.stet and src/rules.stet)
- A jersey is printed with its order's number, team, style, size and name. After that, it's never changed or removed.
- No jersey is sent without its down payment, which is the league's percentage of its price, rounded up to a peso.
- A batch prints just the jerseys that the organizer confirmed. Those are all of a chosen team's orders that have a number and their down payment. Held and unpaid orders are left as they were.
- The list that they confirmed named everyone who is held or unpaid on those teams, and every returning player with no order. That it names nobody else is only tested.
- A batch is only refused if it's empty, if a chosen team's jerseys, held players or unpaid players have changed, or if the list missed a returning player with no order.
- Each batch has the next number, and records when it was sent and by whom. Looking up the sender's name is only tested. After that, only its pickup note can change.
- A batch's sheet has each of its jerseys once, as it was saved, and no others.

**Money** (src/balances.stet, src/book.stet, src/payments.stet, src/players.stet and src/rules.stet)
- A player's paid is their payments less their refunds, without the void ones. It never goes below zero.
- An entry in the book is never edited or deleted, and a void is for good. Each records which organizer made it, and when.
- Recording or voiding an entry moves that player's paid and the league's by its amount, and nobody else's. Nothing else changes the league's paid.
- Recording is refused if the player's entries have changed since the organizer looked, or if their paid would go below zero, and otherwise it's accepted. So is a void, if the entry is theirs and isn't void yet.
- A player with an entry can't be removed, and it stays with them unless two players are linked. The one who is left then has all that both had paid.
- The league's paid on Payments is the book's total, the sum over players and the sum over organizers. In the league's due, one player's credit never lowers another's shortfall. The teams' totals, and which organizer and method get each peso, are only tested.
- Settle team pays the amount that was confirmed for each player, and pays for nobody else. It's only refused if those dues have changed, or there are none. Finding who owes, and saving the chosen method and note, are only tested.
- **What a player owes is only tested.** The price is proved where it decides the down payment, but not in the price, due and credit that people are shown, or that Settle team goes by.

**Who can do and see what** (src/rules.stet and src/privacy.stet)
- Only its player or an organizer can touch an order.
- Only an organizer can send a batch, or change the teams, the styles, last season's numbers, the book or the down payment.
- Nothing that a player can look up depends on the players' email addresses, or changes when someone else's entry is recorded or voided. That covers the queries listed in src/privacy.stet, which today are all of a player's that read the league's data. It doesn't cover mail, or the reply to a change.

The proofs trust Stet's sign-in and its store, including that a call which is refused or panics saves nothing. They don't cover data that an older release saved. A new release checks that data before it starts, for a shared place in line, a player with both an order and a jersey, a paid that's below zero, an order with no player, team or style, a jersey with no batch, and an entry with no player.

## What's checked or tested
The rules in src/rules.stet are also checked on every change, which isn't saved if it breaks one. These are only checked in that way, and not proved:
- Nobody has two jerseys, no account has two players, and an address that one player has isn't given to another. That this compares addresses as sign-in does is only tested.
- Someone who joins only becomes the player who has their address, and only an organizer can change any other player.

The rest is only tested:
- **What people are shown:** the screens, the rosters, the sheet as a message, a spreadsheet or a printout, the book's spreadsheet, the amount that a down payment still needs, the emails and who gets them, the marks on disabled players' orders, and the order form's forecast.
- **That a batch is only for the teams that its confirmation named,** and that an unticked team stays unticked. Generated visits to Printing are compared with a plain list of ticks (src/ticking.tests). The server's half is proved above: it prints only for the teams that it's given.
- **That each name in the printer's spreadsheet is as the message has it, or else is in the warning.** The warning is made by reading the spreadsheet back. No test opens it in a spreadsheet program.
- **What organizers keep up:** that an old number of 00 is refused, what else linking two players keeps, that a link is refused if either has changed since it was shown, and that teams and styles have names that read differently.
- **That older data loads,** even with a blank name or two players at one address, and that an organizer can mend those. A team's or a style's name with a line break loads too. It has nothing paid and no down payment, and an email that was waiting is still sent (src/old_data.tests).
- **That a player can't tell another's size or unused wishes.** Scenes are played twice, with a different secret, for an order that's waiting, held or printed, and every reply to a teammate is compared.

The tests include people acting at once, lost replies and crashes. They also play generated seasons beside a list on paper (src/season.tests), in which players and organizers order, change teams, swap numbers, link accounts, pay, refund, void, settle, change the down payment and send some or all of the teams. After each step, every roster, sheet and total, and each player's own order, entries and mail, is compared with the paper, and a link from a screen that's now out of date has to be refused. So does a batch, but only if what the organizer had to know has changed.

## Reading it
Start with src/numbering.stet, and then src/state.stet, src/rules.stet and src/access.stet. The other files in src/ export what the screens in site/src/ call, and share/ has what both sides use.

The page uses Stet's data table, sortable list, dialogs, menus, toasts, tooltips and combobox. It leaves out tabs, since each section has an address of its own. A player's entries, a team's dues and a swap's two players are plain lists, since they're short and are read in one order. The teammate for a swap is picked from a plain select and not a combobox, since a team is short enough to scroll through. The board of numbers is a grid of buttons and not a data table, since it has no rows to sort or search.

## Putting it online
Stet's pages are experimental, and `stet doc KNOWN.pages` lists their known bugs.

For a hosting service, run `stet release --verify --target x86_64-linux-gnu` and then `stet deploy docker`, which adds a Dockerfile and out/backup. Ship everything in out/, and give it these settings. `stet doc DEPLOY BACKUPS` has the rest.
- HOST=0.0.0.0 serves other machines, and PORT is 8080 by default. HOSTS lists the names that people call it by, separated by commas, such as notes.example.com or a router's nas.lan or nas.fritz.box. The server refuses any other, apart from an address or a local name such as localhost.
- STET_BEHIND_PROXY=https says that a proxy in front of it handles TLS. With no proxy, as on a local network, set it to `none`. Passwords and cookies then travel unencrypted.
- DATA is the folder that it saves in, which has to be on a disk that lasts. After the first start, set DATA_THERE=1, so that it won't start empty if that disk is missing. Back it up with `out/backup --from FOLDER --to NEW_FOLDER`, and never with cp. A release from before the book won't start on data that has one, so going back to it takes a backup.
- ADMIN_EMAIL and ADMIN_PASSWORD add an admin. Use an address that's yours, since its mail can reset the password. If no admin can sign in, a new address adds another.
- SMTP is the mail relay's HOST:PORT, and SMTP_LOGIN is user:password@HOST if it needs a login. MAIL_FROM is the sender's address, and SITE_URL is where a mail's links lead.
