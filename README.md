# Liga Jerseys

A neighborhood basketball league's uniform order. Players choose a team, a style, a size and a name, and rank three numbers on a board that shows what's taken. Returning players keep their old number if they rank it first, and everyone else is served in order of signup. An organizer can swap two teammates' numbers until they're printed. The organizer sends a batch to the printer, and latecomers choose from what remains. Organizers keep a book of payments and refunds, and a batch leaves out any order that lacks its down payment. The app takes no money itself. Players get an email when they're moved, held, canceled, left out as unpaid or sent to print, and when their paid changes.

[SPEC.md](SPEC.md) is the brief. [NOTES.md](NOTES.md) has the rules, and what was decided where the brief is silent.

## Starting it

    ADMIN_EMAIL=you@example.com ADMIN_PASSWORD=a-long-password stet run --watch

Open http://127.0.0.1:8081 and sign in with those. List the teams and styles and set the down payment under **Setup**, and list last season's numbers under **Players**. Anyone can then join, with a code that's mailed to them. `stet run` prints the mail instead of sending it. To trade two numbers, open a player under **Players** and press **Swap number**. Under **Payments**, record what each player pays, or settle a whole team. Under **Printing**, send a batch and pass its sheet to the printer as a chat message, a spreadsheet or a printout.

Admins make other people organizers, and can demote or disable each other. `stet prove` and `stet test` check the app, and need Node 22.15 or later, and Chromium.

## What's proved
For any orders at all (src/numbering.stet and src/lineup.stet):
- A team's line has each of its orders once, earliest first.
- No two teammates are given the same number, and nobody is given one that's been sent to print, or that they didn't rank.
- A returning player who ranks their old number first is given it, unless it's printed or an earlier teammate has the same right.
- A player only misses a wish, or is held, for numbers that are printed, kept by a returning player or given to someone who signed up earlier. Nobody loses a number to a later signup, unless that player wore it and ranked it first.

For every change that the server can make (src/rules.stet):
- A jersey is printed with the number that its order was given, and with that order's team, style, size and name. Putting the name in capitals is only tested.
- No jersey is sent unless its player has paid the league's percentage of its price.
- A team's orders that have a number and their down payment are printed all together, and its held and unpaid ones are left as they were.
- A jersey that's been sent to print is never changed or removed. Nobody gets both an order and a jersey.
- A jersey goes in a new batch, which has the next number and records when it was sent and by whom. Looking up the sender's name is only tested. After that, only the batch's pickup note can change.
- An order keeps its place in its team's line, or goes to the back. No two orders get the same place, so there's never a tie for who is served first.
- A name that's put on an order passes the check that it fits on a jersey. That this means at most 16 capitals, none of them invisible, is only tested.
- A name that's given to a player, a team or a style passes the check that it shows something. Which characters show is only tested.
- An order's player, team and style exist, and aren't removed while it's waiting. Nor are a jersey's player, team and batch.
- An entry in the book is never edited or deleted, and a void is for good. Each records the organizer's account and the time. So only recording or voiding an entry changes the league's paid.
- An entry's player exists, and only a link moves it to another. No player's paid goes below zero.
- Only its player or an organizer can touch an order, and a player ranks below an organizer. Only an organizer can change teams, styles and last season's numbers, the book and the down payment, or send a batch.

For particular calls (src/orders.stet, src/swaps.stet, src/batches.stet, src/book.stet, src/balances.stet, src/payments.stet, src/players.stet, src/rosters.stet and src/privacy.stet):
- Placing, changing or canceling an order is accepted exactly when it's allowed. It saves what was asked for, and touches nobody else's order. Joining a printed name's accents to their letters is only tested.
- A swap is only made between two teammates who both have a waiting number, and whose team, wishes and number are the ones in the request. It gives both their new wishes, and changes nothing else in the tables. Each then has the other's number, and the rest of the team have their own. That relies on a check, on every call, that no third teammate has taken either number, and on the store saving nothing of a call that's refused. An up-to-date swap is always made if nobody else on the team would rather have one of the two numbers. Which of the others are made, the reason for a refusal, who is offered, and that the page sends the numbers which it showed, are only tested.
- A batch is sent exactly when the list that comes with the request has a jersey on a chosen team, is up to date on the chosen teams' jerseys, their held players and who is unpaid on them, and lacks none of the returning players with no order. It prints that list's jerseys for those teams, and no others. The list then named everyone who is held or unpaid on those teams, and every returning player with no order. That the warnings name nobody else, and that the page sends the list and the ticks which it showed, is only tested.
- Sending a batch, recording or voiding an entry and settling a team change nobody's number, and a batch doesn't touch the book.
- A player's paid is their payments less their refunds, without the void ones. Their price is their order's, or their jersey's as it was sent, or zero. A down payment is rounded up to a peso.
- An entry is recorded exactly when its player's count of entries and voids is the one in the request, and their paid stays at zero or more. A void needs the same, and an entry of theirs that isn't void yet. Either moves that player's paid and the league's by its amount, and nobody else's. That the page sends the count which it showed is only tested.
- A team is settled exactly when the dues in the request are the ones that the server finds, and there are some. It pays for each of those players by that much, and for nobody else. Finding who on the team owes what is only tested.
- After a link, the player who is left has all that both had paid.
- In what the server sends for Payments, the league's paid is the book's total, the sum over players and the sum over organizers, and the league's due is each player's shortfall added up. The teams' totals, and which organizer and method get each peso, are only tested.
- The server's sheet for a batch has each of its jerseys once, as it was saved, and no others.
- What the server sends for the board of numbers has every number that's printed or that a teammate has, and never names anyone beside a number that they don't have.
- No reply to a player's queries, nor any refusal, depends on the addresses in the list of players, or changes when someone else's entry is recorded or voided. That covers the queries that src/privacy.stet lists, which today is all that read the tables, but not mutations or mail.

The proofs take Stet's store and sign-in on trust, and say nothing of a call that panics, which saves nothing. Those about changes don't cover rows that an older release saved. A new release checks those before it starts, for a shared place, a player with both an order and a jersey, an order whose player, team or style is missing, a jersey whose batch is, an entry whose player is, or a paid that's below zero.

## What's checked or tested
The rules in src/rules.stet are also checked on every change, which isn't saved if it breaks one. These are only checked in that way, and not proved:
- Nobody has two jerseys, no account has two players, and an address that one player has isn't given to another. That this compares addresses as sign-in does is only tested.
- Someone who joins only becomes the player who has their address, and only an organizer can change any other player.

The rest is only tested:
- **What people are shown:** the screens, the rosters, the sheet as a message, a spreadsheet or a printout, the book's spreadsheet, the amount that a down payment still needs, the emails and who gets them, the marks on disabled players' orders, and the order form's forecast.
- **What organizers keep up:** what else linking two players keeps, that a link is refused if either has changed since it was shown, and that teams and styles have names that read differently.
- **That older data loads,** even with a blank name or two players at one address, and that an organizer can mend those. It has nothing paid and no down payment, and an email that was waiting is still sent (src/old_data.tests).
- **That a player can't tell another's size or unused wishes.** Scenes are played twice, with a different secret, for an order that's waiting, held or printed, and every reply to a teammate is compared.

The tests include people acting at once, lost replies and crashes. They also play generated seasons beside a list on paper (src/season.tests), in which players and organizers order, change teams, swap numbers, link accounts, pay, refund, void, settle, change the down payment and send some or all of the teams. After each step, every roster, sheet and total, and each player's own order, entries and mail, is compared with the paper, and a link from a screen that's now out of date has to be refused. So does a batch, but only if what the organizer had to know has changed.

## Reading it
Start with src/numbering.stet, and then src/state.stet, src/rules.stet and src/access.stet. The other files in src/ export what the screens in site/src/ call, and share/ has what both sides use.

The page uses Stet's data table, sortable list, dialogs, menus, toasts, tooltips and combobox. It leaves out tabs, since each section has an address of its own. A player's entries, a team's dues and a swap's two players are plain lists, since they're short and are read in one order. The teammate for a swap is picked from a plain select and not a combobox, since a team is short enough to scroll through. The board of numbers is a grid of buttons and not a data table, since it has no rows to sort or search.

## Putting it online
Stet's pages are experimental, and `stet doc KNOWN.pages` lists their known bugs.

For a hosting service, run `stet release --verify --target x86_64-linux-gnu` and then `stet deploy docker`, which adds a Dockerfile and out/backup. Ship everything in out/, and give it these settings. `stet doc DEPLOY BACKUPS` has the rest.
- HOST=0.0.0.0 serves other machines, and PORT is 8080 by default. HOSTS lists the names that people call it by, separated by commas, such as notes.example.com or a router's nas.lan or nas.fritz.box. The server refuses any other, apart from an address or a local name such as localhost.
- STET_BEHIND_PROXY=https says that a proxy in front of it handles TLS. With no proxy, as on a local network, set it to `none`. Passwords and cookies then travel unencrypted.
- DATA is the folder that it saves in, which has to be on a disk that lasts. After the first start, set DATA_THERE=1, so that it won't start empty if that disk is missing. Back it up with `out/backup --from FOLDER --to NEW_FOLDER`, and never with cp. A release from before the book won't start on data that has one, so going back to it takes a backup.
- ADMIN_EMAIL and ADMIN_PASSWORD add an admin. Use an address that's yours, since its mail can reset the password. If no admin can sign in, a new address adds another.
- SMTP is the mail relay's HOST:PORT, and SMTP_LOGIN is user:password@HOST if it needs a login. MAIL_FROM is the sender's address, and SITE_URL is where a mail's links lead.
