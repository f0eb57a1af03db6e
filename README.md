# Liga Jerseys

Liga Jerseys is a web app that takes a neighborhood basketball league's uniform order, and settles who wears which number.

Each player chooses a team, a style, a size and a name for the back, and ranks three numbers. A returning player keeps their old number if they rank it first, and everyone else is served in order of signup. A player whose three numbers are all taken is *held* until one comes free or they choose again. An organizer sends the orders to print in batches, which makes their numbers final, and latecomers choose from what remains.

The app also keeps a book of who has paid, and emails players when someone else changes their number or their payments. It takes no money, and it doesn't contact the printer.

[SPEC.md](SPEC.md) is the brief. [NOTES.md](NOTES.md) has the rules, including those on which the brief is silent.

## An example
Two teammates both want number 7. Ana orders first, but Jun wore it last season.

Start the app from this folder. It begins with no data, and adds you as its admin.

    ADMIN_EMAIL=you@example.com ADMIN_PASSWORD=a-long-password stet run --watch

1. Open http://127.0.0.1:8081, and sign in with that address and password.
2. Open **Setup**. Press **Add a team**, name it Tigers, and press **Save**. Then press **Add a style**, name it Sando, give it a price of 450, and press **Save**.
3. Open the same address in a private window, where you'll be Ana. Press **Create an account**, enter ana@example.com, the name Ana and a long password, and press **Join**. `stet run` prints mail instead of sending it, so look in your terminal for the line after "Your code to join". Enter that code, and press **Join** again.
4. As Ana, press **Order your jersey**. Choose the Tigers and size M, and type Ana as the name on the back. Pick 7, 8 and 9, in that order, and press **Place order**. Her screen says "Number 7, for now".
5. Back in your own window, open **Players** and press **Add players**. Enter the name Jun, with 7 as last season's number. Press **Add**, and then **Done**.
6. Jun has no account, so order for him. Press his name, and then **Order for Jun**. Choose the Tigers and size L, type Jun, pick 7, 10 and 11, and press **Place order**. He gets 7, and Ana's screen changes to "Number 8, for now".
7. Open **Printing**, press **Send to print**, and confirm with **Send**. That can't be undone.
8. Press **Copy as a message**. This is the sheet that you would paste into a chat with the printer:

```
Batch 1: 2 jerseys

Tigers (Royal blue with gold trim)
#7 JUN / L / Sando
#8 ANA / M / Sando
Sando (sleeveless, plain): 1 × M, 1 × L
```

The same screen gives the sheet as a spreadsheet or a printout. Only the spreadsheet adds anything to a name: it puts a ' before one that could be misread, such as 007, and the screen warns you of each one.

## What else an organizer can do
- **Take a down payment.** Set a percentage under **Setup**, and a batch then leaves out any order that has paid less.
- **Keep the book.** Under **Payments**, record each player's payments and refunds, or settle a whole team at once.
- **Leave a team for later.** Untick it under **Printing** before you send the batch.
- **Swap two teammates' numbers** before they're printed. Open one of them under **Players**, and press **Swap number**.
- **Say where to pick the jerseys up.** Enter that on the batch's screen, and its players are told.

Anyone with an email address can join as a player. An admin makes other people organizers, with **People and roles** under **Players**.

## Known limits
- Just after you press Back to return to Printing, it can go by the screen as you left it. A team that became ready meanwhile may start unticked, or the batch may be refused once. Reloading the page avoids that.
- Inviting someone a second time gives them the role that the form shows, which starts as player, so it can demote an invited organizer. A corrected name in that invitation is ignored.
- No email tells a player that a new price or percentage has left them short of the down payment. Nor is one sent when an organizer changes their style, size or printed name.
- A swap is refused if a third teammate has a better claim to either number, even when the two players agree.
- One player can undo a swap alone, by ranking their earlier number first if they have the better claim to it. The order form even suggests that to a returning player, and the organizer isn't told.
- A change that has been undone doesn't stop a swap. A player who left the team and came back while you were confirming is still swapped.
- The book shows each organizer's current name, so one who renames themselves changes the name on their old entries.
- The spreadsheet doesn't mark a team or a style that looks like a date with a word in it, such as Mar 1, so it may be shown as a date.
- Two teams or styles can have names that look the same, if one has a pasted blank such as the empty Braille cell (U+2800).
- Two spaces in a row in a printed name show as one on the screen and the printout, but the spreadsheet has both.
- A printed name with an opening quote, as in ‘Tol, or with a no-break space is refused as if it were too long.

## What's proved, and what's only tested
`stet prove` checks the proofs, and `stet test` runs the tests. They need Node 22.15 or later, and Chromium.

The proofs are about the server: what it works out, accepts and saves. **Everything that people are shown is only tested.** That includes the screens, the order form's forecast, the printer's sheet in each of its forms, the book's spreadsheet, and the emails and who gets them.

### Numbers
These are proved:
- No two teammates are given the same number. Nobody is given one that's been sent to print, or one that they didn't rank.
- A returning player who ranks their old number first gets it, unless it's printed or an earlier teammate has the same right.
- Everyone else only misses a wish if it's printed, kept by a returning player, or given to someone who signed up earlier. They're only held if they miss all three.
- An order keeps its place in line or goes to the back, and no two orders share a place.
- Sending a batch or recording money changes nobody's number.
- The server's list for the board of numbers has each one that's printed or that a teammate has, with the right player's name.

### Orders and names
These are proved:
- Placing, changing or canceling an order is accepted just when it's allowed. It saves what was asked for, and touches nobody else's order.
- Nobody has both an order and a jersey.
- An order's player, team and style can't be removed, and nor can a jersey's player, team and batch.
- No new name is saved without passing its checks. A printed name has to fit on a jersey, and any other has to show something. A team's or a style's also has to be free of control characters.

The checks on names are themselves only tested. So are tidying a printed name, putting it in capitals, and refusing two teams or styles that read alike.

### Swaps
These are proved:
- A swap is only made between two waiting teammates who still have the team, wishes and numbers that were confirmed.
- Each gets the other's number as their first wish, followed by their earlier wishes. The rest of their orders, their old numbers and their money stay as they were.
- A swap that's up to date is always made if no other teammate would rather have one of the two numbers.

Each then has the other's number, and no other teammate's changes. That relies on a check on every call, which refuses the swap if a third teammate would get either number.

Who is offered for a swap is only tested. So are the reason for a refusal, and whether a swap is made when another teammate would rather have one of the numbers.

### Printing
These are proved:
- A jersey is printed with its order's number, team, style, size and name. After that, it's never changed or removed.
- No jersey is sent without its down payment.
- A batch prints just the jerseys that the organizer's request confirms. Those are all of the chosen teams' orders that have a number and their down payment, and every other order is left as it was.
- That request has to list everyone who is held or unpaid on those teams, and every returning player with no order.
- A batch is only refused if it's empty, if a chosen team's jerseys, held players or unpaid players have changed, or if the request misses such a returning player.
- Each batch has the next number, and records when it was sent and by whom. After that, only its pickup note can change.
- The server's sheet for a batch has each of its jerseys once, as it was saved, and no others.

It's only tested that the page's request is for what it showed, and that an unticked team stays unticked. So are looking up the sender's name, and that nobody is wrongly listed as held, unpaid or returning. Tests also check that each name in the spreadsheet is either exact or in the warning, but none opens it in a spreadsheet program.

### Money
These are proved:
- A player's paid is their payments less their refunds, without the void ones. It never goes below zero.
- An entry in the book is never edited or deleted, and a void is for good. Each records which organizer made it, and when.
- Recording or voiding an entry moves that player's paid and the league's by its amount, and nobody else's. Nothing else changes the league's paid.
- An entry is accepted unless the player's entries have changed since the organizer looked, or their paid would go below zero. So is a void, if the entry is theirs and isn't void yet.
- A player with an entry can't be removed. An entry only moves when two players are linked, and the one who is left has all that both had paid.
- The league's paid is the book's total, the sum over players and the sum over organizers. In the league's due, one player's credit never lowers another's shortfall.
- Settle team pays the amount that was confirmed for each player, and pays for nobody else. It's only refused if those dues have changed, or there are none.

**What a player owes is only tested,** and that includes the dues that Settle team goes by and the amount that a down payment still needs. So are the teams' totals, which organizer and method get each peso, and that Settle team saves the chosen method and note.

### Who can do and see what
These are proved:
- Only its player or an organizer can touch an order.
- Only an organizer can send a batch, or change the teams, the styles, last season's numbers, the book or the down payment.
- Nothing that a player can look up depends on anyone's email address, or changes when someone else's entry is recorded or voided. That covers the queries listed in src/privacy.stet, and not mail or the reply to a change.

These aren't proved, but are checked on every change, which isn't saved if it breaks one:
- Nobody has two jerseys, no account has two players, and an address that one player has isn't given to another.
- Someone who joins only becomes the player who has their address, and only an organizer can change any other player.

It's only tested that a player can't tell another's size or unused wishes, and that addresses are compared as sign-in compares them. So is the rest of keeping the list of players, such as what else a link keeps, and refusing an old number of 00.

### What the proofs rest on
They trust Stet's sign-in and its store, including that a call which is refused or panics saves nothing.

They don't cover data that an older release saved, and it's only tested that such data loads. A new release does refuse to start on some faults in it, such as two orders that share a place in line. `invariants` in src/rules.stet lists those.

### How it's tested
Most tests are scenes, which run the real server and page on a simulated network, disk and clock. They include people acting at once, lost replies and crashes. src/season.tests also plays generated seasons, and after each step compares the rosters, sheets, totals and mail with a plain model, which is in src/paper.tests.

## Reading the code
The server is in src/, the page is in site/src/, and share/ has what both use. Start with src/numbering.stet, which settles the numbers. Then read src/state.stet for what's saved, src/rules.stet for how that may change, and src/access.stet for who may see it. [AGENTS.md](AGENTS.md) says what to keep in mind when you change it.

The page uses Stet's data table, sortable list, dialogs, menus, toasts, tooltips and combobox. It leaves out tabs, since each section has an address of its own. A player's entries, a team's dues and a swap's two players are plain lists, since they're short and are read in one order. The teammate for a swap is picked from a plain select and not a combobox, since a team is short enough to scroll through. The board of numbers is a grid of buttons and not a data table, since it has no rows to sort or search.

## Putting it online
Stet's pages are experimental, and `stet doc KNOWN.pages` lists their known bugs.

For a hosting service, run `stet release --verify --target x86_64-linux-gnu` and then `stet deploy docker`, which adds a Dockerfile and out/backup. Ship everything in out/, and give it these settings. `stet doc DEPLOY BACKUPS` has the rest.
- HOST=0.0.0.0 serves other machines, and PORT is 8080 by default. HOSTS lists the names that people call it by, separated by commas, such as notes.example.com or a router's nas.lan or nas.fritz.box. The server refuses any other, apart from an address or a local name such as localhost.
- STET_BEHIND_PROXY=https says that a proxy in front of it handles TLS. With no proxy, as on a local network, set it to `none`. Passwords and cookies then travel unencrypted.
- DATA is the folder that it saves in, which has to be on a disk that lasts. After the first start, set DATA_THERE=1, so that it won't start empty if that disk is missing. Back it up with `out/backup --from FOLDER --to NEW_FOLDER`, and never with cp. A release from before the book won't start on data that has one, so going back to it takes a backup.
- ADMIN_EMAIL and ADMIN_PASSWORD add an admin. Use an address that's yours, since its mail can reset the password. If no admin can sign in, a new address adds another.
- SMTP is the mail relay's HOST:PORT, and SMTP_LOGIN is user:password@HOST if it needs a login. MAIL_FROM is the sender's address, and SITE_URL is where a mail's links lead.
