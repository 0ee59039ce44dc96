# Postal Chess Timekeeper

This is a web app for chess tournaments that are played by letter. Players log the day that each move reached them and the day that they posted their reply. Only the days between are charged, against an allowance that grows every ten moves, so time in the mail costs nobody anything.

An opponent can question a date or claim a win on time, and a director rules. Players can book leave, on which no day is charged, and can note their moves to get a board. Everyone sees the table, and whose letter each game is waiting for. Players are emailed when a letter is on its way, and about claims, rulings and results.

## Try a first game
Start the server from this folder, and leave it running. It saves its data in data/, and prints each email instead of sending it.

    ADMIN_EMAIL=admin@example.com ADMIN_PASSWORD=a-password stet run --watch

Then open http://127.0.0.1:8081. You'll play three people, so press **Sign out** at the end of each step.

1. **Open a tournament.** Sign in as `admin@example.com`, with the password `a-password`. Press your name at the top, and then **Save**, so that your days go by your browser's time zone. Under **Tournaments**, press **New tournament**, name it `Spring Open`, and press **Open for entries**. You're now its director.
2. **Enter Ann.** Press **Create an account**, give `ann@example.com`, `Ann` and `a-password`, and press **Join**. Copy the code that the server prints, and press **Join** again. Choose **Spring Open** on the desk, press **Enter**, give a postal address, and press **Save and enter**.
3. **Enter Bo** in the same way, as `bo@example.com`.
4. **Start it.** Sign in as the admin, and choose **Spring Open**. Change **First day** to today, and press **Start the tournament**. It has one game, in which Ann has White.
5. **Log a postmark.** Sign in as Ann, whose desk says "Bo awaits your move 1". Type `e4` as the move, and press **Log postmark**. Her clock stops, and the server prints an email to Bo.
6. **Log its arrival.** Sign in as Bo, whose desk says "Ann's move 1 is in the mail". Press **Log arrival**, and his clock starts. Choose **Black against Ann** to see both clocks, the dates and the board.

Anyone can create an account, and an admin can make someone a director under **People**. Any admin can demote or disable any other. The app's **Rules** screen explains play, and [NOTES.md](NOTES.md) has the rules in full.

To work on the code, start with [AGENTS.md](AGENTS.md). `stet test` runs the tests, which need Node 22.15 or later, and `stet prove` checks the proofs.

## What's proved
These are proved of every change that a request can make, including any that's added later:
- **Dates.** Players enter only their own dates, and never a day that hasn't come. The director sets one only by upholding a question about it. No date is erased, and every change is on record. A player can't move an arrival past the day on which it opened a noted move.
- **Questions and claims.** Questions, corrections and claims keep to their limits on how often. No claim on time is saved or upheld unless the allowance was exceeded by the move that it quotes, and no date in that game is in dispute. An overstep at move 10, 20 and so on is only given up by playing on.
- **Games.** Only a game's players and its director change it, and only the director rules. It ends only by resignation, an agreed draw, an upheld claim or an adjudication, and it never changes after that.
- **Leave.** Only a player books their own, from tomorrow on and within the year's days, and only their director grants special leave. Nobody books the day of a claim that's open against them in that tournament, or an earlier one. Leave reaches all of a player's games in play there, and never moves a clock as it stands, except that the director's can take days off.
- **Tournaments.** Only you can enter yourself. Only its director starts a tournament, and everyone in it is then paired with everyone else. A player has a postal address for as long as they have a game in play.
- **Profiles and mail.** Only you set your address and time zone, note a move on your letter, or turn your emails about postmarks off or on. Such an email is queued only as its postmark is logged, for the other player, and never while they have them turned off.

These are proved of the functions that decide:
- **Clocks.** A player's time is the days from each arrival to their reply's postmark, or to today, apart from their leave. So no clock moves while a letter is in the mail, and none depends on the opponent's dates or leave. The allowance grows at moves 11, 21 and so on.
- **Refusals.** The check on a date passes just when it's in order and isn't in the future. The check on a player's first claim passes just when an overstep stands and no date is in dispute.
- **The table.** It gives 1 for a win and ½ for a draw, and ranks more points above fewer.
- **Secrets.** An address is only read for its owner, or their opponent in a game that's in play. A noted move is only read for its sender until its arrival is logged or the game ends. What anyone else is sent for a game's screen is the same whatever that address or move is. That screen gives a draw offer only to the players, and the words of a dispute only to them and their director. The reason for special leave is only read for its player or their director.

### Where the proofs stop
- They say what can't be saved. That a valid request is accepted, and saves what was asked for, is only tested.
- They take "today" from one function, and working that out from a time zone is only tested. A move west turns a player's calendar back by up to two days, and it's only tested that a booking then never takes off a day that an open claim counted.
- Counting a year's booked days is only tested. So are finding a tournament's games for the table, and the tiebreak.
- They say who an address, a sealed move or a reason for leave is read for, but not where it goes next. Keeping those out of email, and out of other screens, isn't proved.
- They don't stop an admin from disabling a player, demoting a director, or taking over a tournament that they aren't playing in.
- They're about changes, so they say nothing of rows that were saved before a rule was added. Marking an older game's oversteps as lapsed is only tested, and opening an earlier release's data was only tried by hand. They take Stet's store and sign-in on trust.

## What's checked or only tested
A few rules aren't proved, but are checked on every change, which isn't saved if it breaks one. A game's dates stay in order, so a letter can't arrive before it was sent. A player's periods of leave don't overlap. A director isn't one of their own entrants, and a tournament has no more entrants than places, and no more games than its format calls for. Only a director can set someone else's name.

Everything else is only tested, including accounts and roles, who can see an email address, what each email says and that it's sent, the board, and all that the page shows. The tests play generated games against a plain model, and compare what outsiders are sent with and without each secret. They simulate races, crashes and outages of the mail, and measure the layout in Chromium.

## Known limits
- Nothing can tell whether a logged date or an address is true. That's for the opponent to raise with the director.
- A new time zone takes effect at once. So a player can gain free days to think, take back leave that has begun, or undo an overstep before it's claimed.
- A late player can hold off a claim by questioning each of the opponent's dates in turn.
- Nobody is emailed about a handover or a new postal address, and nothing limits the mail from booking and canceling leave.
- Line breaks in a name or a noted move reach an email's text.
- The board can't read "exd6 e.p.", two right-to-left names swap places in a title, and the list of zones finds neither "America/New_York" nor plain "GMT".

## Parts of Stet that it uses
The page uses the starter's look, extra/data_table, icons, dialogs, toasts, tooltips and the combobox. It leaves out tabs and menus, since a director needs a game's cases and dates in view together, and no screen has more than a few actions. The People screen keeps the starter's list. The board and the strip of days are drawn by hand, as there's no part for either.

## Putting it online
For a hosting service, run `stet release --verify --target x86_64-linux-gnu` and then `stet deploy docker`, which adds a Dockerfile and out/backup. Ship everything in out/, and give it these settings. `stet doc DEPLOY BACKUPS` has the rest.
- HOST=0.0.0.0 serves other machines, and PORT is 8080 by default. HOSTS lists the names that people call it by, separated by commas, such as chess.example.com or a router's nas.lan or nas.fritz.box. The server refuses any other, apart from an address or a local name such as localhost.
- STET_BEHIND_PROXY=https says that a proxy in front of it handles TLS. With no proxy, as on a local network, set it to `none`. Passwords and cookies then travel unencrypted.
- DATA is the folder that it saves in, which has to be on a disk that lasts. After the first start, set DATA_THERE=1, so that it won't start empty if that disk is missing. Back it up with `out/backup --from FOLDER --to NEW_FOLDER`, and never with cp. Do that before an upgrade too, since an earlier release may refuse what a later one has saved. Restoring a backup sends any mail that was waiting in it, even if that has gone since.
- ADMIN_EMAIL and ADMIN_PASSWORD add an admin. Use an address that's yours, since its mail can reset the password. If no admin can sign in, a new address adds another.
- SMTP is the mail relay's HOST:PORT, and SMTP_LOGIN is user:password@HOST if it needs a login. MAIL_FROM is the sender's address, and SITE_URL is where a mail's links lead. Without these the server starts, but nobody can join. SMTP=log prints the mail instead.
