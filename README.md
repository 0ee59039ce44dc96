# Postal Chess Timekeeper

A web app for chess tournaments that are played by letter. Players log the day that each move reached them and the day that they posted their reply, and only the days between are charged, against an allowance that grows every ten moves. An opponent can question a date or claim a win on time, and a director rules. Players can book leave, on which no day is charged, and the director can grant more. Everyone sees the table, and whose letter each game is waiting for. Moves can be noted too, and the game then gets a board. A player is emailed when a letter is on its way to them, with the moves that have arrived so far, unless they turn that off.

    ADMIN_EMAIL=you@example.com ADMIN_PASSWORD=… stet run --watch    # http://127.0.0.1:8081
    stet test                                                        # needs Node 22.15 or later

Sign in as that admin, and open a tournament, or make someone else a director under People. Players create their own accounts, with a code that's mailed to them, and `stet run` prints the mail. Any admin can demote or disable any other.

[NOTES.md](NOTES.md) has the rules. To read the code, begin with share/sides.stet, src/clock.stet and src/saved_leave.stet, which say how days are charged. src/state.stet has the saved data and the rules that every change passes, and src/access.stet says who may see and do what. The page is in site/.

## What's proved
Of every change that a request can make, including any that's added later:
- **Games.** Only a game's players and its director can change it. Its players, start and allowance never change, and nothing does once it's over.
- **Dates.** Players enter only their own, and can't change one that's in dispute or has been ruled on. The director sets one only by upholding a question about it. Nobody logs a day that hasn't come in its player's time zone. Nothing that an opponent may do to the dates or to leave changes a player's time.
- **Opened moves.** Logging a letter's arrival opens any move that's noted on it. The day on which a player opens one is recorded for good, and they can't correct the arrival to a later day.
- **The record.** No date is erased. Each change to one is recorded with its old value and the day that it was made, and the record has no false entries. A player corrects a date at most three times, and never while a claim is open.
- **Questions.** A question is about an opponent's date or their missing arrival, and never about the start or a date that's in dispute or settled. It keeps to the limits in NOTES.md on how often.
- **Claims on time.** None is saved, and no game is lost on time, unless the allowance was exceeded by the move that the claim quotes, and no date in that game is in dispute. A claim quotes the days used and allowed at the latest move for which the opponent can still lose on time. A player can claim again only once their last claim is closed, and on a later date.
- **Oversteps.** An overstep is being over the allowance at move 10, 20 and so on. The opponent gives it up by playing on, and in no other way. That means logging a postmark for their reply to that move or a later one, while the dates show the overstep and none is in dispute. Once it's given up and the next allowance has come, it can't be claimed.
- **Leave.** Only a player books their own, from tomorrow on, and only their director grants special leave. Neither begins before the first day, or ends over 365 days ahead. Nobody books more days in a year than the terms give, though counting a year's booked days is only tested. Only days that are still to come are given back, by the player, or by the director if the leave is special. While a claim on time is open against a player, they book no leave in that tournament for the day on which it was made, or an earlier one.
- **Leave and clocks.** A change to a player's leave reaches all their games in play in that tournament, and a game is given no other leave. No change to leave moves a clock as it stands, except that the director's can take days off.
- **Rulings.** Only the tournament's director rules, under their own name and that day's date. A question is marked as upheld just when the ruling changes its date, and a claim just when it wins the game.
- **Results.** A game ends only by the loser's resignation, an accepted draw offer, an upheld claim or the director's adjudication, and is dated the day that this is saved. Only its players make or drop an offer, and it lapses when NOTES.md says.
- **Tournaments.** Only you can enter yourself, and only once. Only its director starts a tournament, with two or more players and a first day from today to 90 days ahead, and its field is then fixed. Everyone is paired with everyone, with both colors in a double round robin, and each game is between entrants and begins on that first day, which hasn't passed for White.
- **Emails about postmarks.** One is queued only as its postmark is logged, for that game's other player, and never while they have these emails turned off. Only you turn yours off or on. What it says, and that it's then sent just once, are only tested.
- **Addresses and notes.** Only you set your address and time zone, or note a move on your letter. A game begins with an address for each player, and neither can remove theirs until it's over.

Of the functions that decide:
- A player's time is the sum of the days from each arrival to their reply's postmark, or to today, and counts just those on which they aren't on leave. So no clock moves while a letter is in the mail, and none depends on the opponent's dates or leave. The allowance grows at moves 11, 21 and so on.
- The check on a date passes just when it's in order and isn't in the future.
- The check on a player's first claim passes just when no date is in dispute, and the opponent is over the allowance now or has an overstep that wasn't given up.
- The table gives 1 for a win and ½ for a draw, and ranks more points above fewer. Finding a tournament's games for it, and the tiebreak, are only tested.
- A saved address is only read for its owner, or for their opponent in a game that's in play. A saved move is sealed until the game ends or its arrival is logged, which its recipient can do early. Until then it's only read for the player who noted it. The saved reason for special leave is only read for its player, or for that tournament's director.
- What anyone else is sent for a game's screen is the same whatever that address or sealed move is, and whether or not there is one (src/privacy.stet). That screen gives what was written in a question or a claim just to the players and their director, and a game's summary gives a draw offer only to its players.
- The list of a tournament's entrants with their email addresses is empty for anyone who isn't a director or an admin. That only its own director gets it, and that no other reply to a player has an address, are only tested.

Where the proofs stop:
- They say what can't be saved. That a valid request is accepted, and saves what was asked for, is only tested.
- They take "today" from one function. Working that out from a time zone is only tested, and a player can change their zone at any time. Moving west turns their calendar back by up to two days. They can then give back those days of leave, or book them if no claim is open against them. It's only tested that a booking never takes off a day that an open claim counted.
- They say who an address, a sealed move or a reason for leave is read for, but not where it goes next. Keeping those out of email, and out of other screens, isn't proved.
- They don't stop an admin from disabling a player, demoting a director, or taking over a tournament that they aren't playing in.
- They're about changes, so they say nothing of rows that were saved before a rule was added. Marking an older game's oversteps as lapsed is only tested, and opening data from before there was leave, or emails about postmarks, was only tried by hand. They take Stet's store and sign-in on trust.

## What's checked or only tested
These are checked on every change, which isn't saved if one is false:
- A letter can't arrive before it was sent, or a reply be posted before its letter arrived.
- A player's periods of leave in a tournament don't overlap.
- A director isn't one of their own entrants, and a tournament has no more entrants than places.
- A tournament starts with no more games than its format calls for.
- Only a director can set someone else's name.

The rest is only tested: that no other reply gives away a secret, who else can see an email address, roles and accounts, the clocks and dates as they're sent to the page, the warning before a postmark, that leave takes a game in play, the last day to post, who is shown as on leave, the mail, the board, and all that the page shows.
- Generated games of up to 400 steps are played against a plain model, in three time zones, and both players' screens are compared with it after each step, and their emails about postmarks at the end. A test makes sure that they reach moves 11 and 21, two disputes at once, missing arrivals, withdrawals, claims that are left open, upheld or undone, oversteps that are kept or given up, and corrections of an arrival that opened a move. Another does so for leave: a year's days used up, changes that a move west holds off, bookings during a claim, and grants that undo an overstep or follow a game's end. Those games stay within one year, so the turn of the year is only tried by examples.
- What outsiders are sent is compared with and without an email address, a postal address, a case's words, the reason for special leave, a sealed move and a draw offer. For the move, that leaves out the three routes that may open a letter, apart from the calls that the scene itself makes. Timing and mail aren't compared, but a scene checks that a postmark's email is the same with and without a sealed move.
- Two access tests try the routes as a stranger, one with players and one with directors. Each notes a few routes that it can't try, and the other tries those.
- Scenes try stale screens, races, lost replies and crashes.
- With a simulated crash or a fault in the disk or the mail relay, a postmark's email goes once, or else the log says that it may not have gone. That happens only if the fault comes just as it's handed over. A relay that reads all of it and then puts it off was only tried by hand.
- Every kind of mail about play is sent through drawn outages of the relay and the server, of up to twenty years, and has to come once, within a day of their end. Another scene checks that a mail that's refused for good is given up, with a line in the log. Drawn steps disable and enable a player during an outage, and they have to get just the mail from since they were last disabled.
- Drawn steps check which time zone the account's form shows, and that every period of leave stays within reach as its list changes. Each choice between people is tried with equal names.
- One press has to save a time zone on both forms, for five ways of entering it and four of sending the form.
- The screens that show names are measured in Chromium, with six names of 100 characters, at four widths from 360 to 1,280 pixels. That's with three players, and a field of 16 was only tried by hand.
- The cards on the account's screen, and on a tournament's before it starts, are measured there too, for each kind of viewer and with those names. That's at eight set widths, and on both sides of the one at which they first stand side by side.

Nothing can tell whether a logged date or an address is true. That's for the opponent to raise with the director.

## Parts of Stet that it uses
The page uses the starter's look, extra/data_table, icons, dialogs, toasts, tooltips and the combobox. It leaves out tabs and menus, since a director needs a game's cases and dates in view together, and no screen has more than a few actions. The People screen keeps the starter's list. The board and the strip of days are drawn by hand, as there's no part for either.

## Putting it online
For a hosting service, run `stet release --verify --target x86_64-linux-gnu` and then `stet deploy docker`, which adds a Dockerfile and out/backup. Ship everything in out/, and give it these settings. `stet doc DEPLOY BACKUPS` has the rest.
- HOST=0.0.0.0 serves other machines, and PORT is 8080 by default. HOSTS lists the names that people call it by, separated by commas, such as chess.example.com or a router's nas.lan or nas.fritz.box. The server refuses any other, apart from an address or a local name such as localhost.
- STET_BEHIND_PROXY=https says that a proxy in front of it handles TLS. With no proxy, as on a local network, set it to `none`. Passwords and cookies then travel unencrypted.
- DATA is the folder that it saves in, which has to be on a disk that lasts. After the first start, set DATA_THERE=1, so that it won't start empty if that disk is missing. Back it up with `out/backup --from FOLDER --to NEW_FOLDER`, and never with cp. Do that before an upgrade too, since an earlier release may refuse what a later one has saved. Restoring a backup sends any mail that was waiting in it, even if that has gone since.
- ADMIN_EMAIL and ADMIN_PASSWORD add an admin. Use an address that's yours, since its mail can reset the password. If no admin can sign in, a new address adds another.
- SMTP is the mail relay's HOST:PORT, and SMTP_LOGIN is user:password@HOST if it needs a login. MAIL_FROM is the sender's address, and SITE_URL is where a mail's links lead. Without these the server starts, but nobody can join. SMTP=log prints the mail instead.
