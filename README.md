# Postal Chess Timekeeper

A web app for chess tournaments that are played by letter. Players log the day that each move reached them and the day that they posted their reply, and only the days between are charged, against an allowance that grows every ten moves. An opponent can question a date or claim a win on time, and a director rules. Everyone sees the table, and whose letter each game is waiting for. Moves can be noted too, and the game then gets a board.

    ADMIN_EMAIL=you@example.com ADMIN_PASSWORD=… stet run --watch    # http://127.0.0.1:8081
    stet test                                                        # needs Node 22.15 or later

Sign in as that admin, and open a tournament, or make someone else a director under People. Players create their own accounts, with a code that's mailed to them, and `stet run` prints the mail. Any admin can demote or disable any other.

[NOTES.md](NOTES.md) has the rules. To read the code, begin with share/sides.stet and src/clock.stet, which say how days are charged. src/state.stet has the saved data and the rules that every change passes, and src/access.stet says who may see and do what. The page is in site/.

## What's proved
Of every mutation, including any that's added later:
- Players enter only their own dates, and can't change one that's in dispute or has been ruled on. The director can only set a date that's in dispute.
- Nobody logs a day that hasn't come where its player lives. Working out that day from their time zone is only tested.
- No date is erased, and each change to one is recorded with its old value.
- No claim on time is saved, and no game is lost on time, unless the allowance is exceeded and no date in that game is in dispute.
- Only the tournament's director rules. A game ends only by the loser's resignation, an accepted draw offer, an upheld claim or the director's adjudication, and then never changes.
- Only you can enter yourself in a tournament, its field is fixed once it starts, and its games are between its entrants.

Of the functions that decide:
- A player's time is the sum of the days from each arrival to their reply's postmark, or to today. So no clock moves while a letter is in the mail, and none depends on the opponent's dates. The allowance grows at moves 11, 21 and so on.
- The check on a date passes just when it's in order and isn't in the future, and the check on a player's first claim just when the brief allows it. That they're then saved is only tested.
- A saved address is only read for its owner, or for their opponent in a game that's in play. A saved move is only read for the player who noted it until it arrives or the game ends.

## What's checked or only tested
That a letter can't arrive before it was sent, and that a director isn't one of their own entrants, are part of the saved types. They're checked whenever a game or a tournament is made or changed.

The rest is only tested: that everyone is paired with everyone, the standings, the limits on corrections and questions, who can read a case's words, the mail, the board, and all that the page shows. The tests play generated games against a plain model, compare what outsiders are sent with and without each secret, and try stale screens, races, lost replies and crashes.

Nothing can tell whether a logged date is true. That's for the opponent to question.

## Parts of Stet that it uses
The page uses the starter's look, extra/data_table, icons, dialogs, toasts, tooltips and the combobox. It leaves out tabs and menus, since a director needs a game's cases and dates in view together, and no screen has more than a few actions. The People screen keeps the starter's list. The board and the strip of days are drawn by hand, as there's no part for either.

## Putting it online
For a hosting service, run `stet release --verify --target x86_64-linux-gnu` and then `stet deploy docker`, which adds a Dockerfile and out/backup. Ship everything in out/, and give it these settings. `stet doc DEPLOY BACKUPS` has the rest.
- HOST=0.0.0.0 serves other machines, and PORT is 8080 by default. HOSTS lists the names that people call it by, separated by commas, such as chess.example.com or a router's nas.lan or nas.fritz.box. The server refuses any other, apart from an address or a local name such as localhost.
- STET_BEHIND_PROXY=https says that a proxy in front of it handles TLS. With no proxy, as on a local network, set it to `none`. Passwords and cookies then travel unencrypted.
- DATA is the folder that it saves in, which has to be on a disk that lasts. After the first start, set DATA_THERE=1, so that it won't start empty if that disk is missing. Back it up with `out/backup --from FOLDER --to NEW_FOLDER`, and never with cp.
- ADMIN_EMAIL and ADMIN_PASSWORD add an admin. Use an address that's yours, since its mail can reset the password. If no admin can sign in, a new address adds another.
- SMTP is the mail relay's HOST:PORT, and SMTP_LOGIN is user:password@HOST if it needs a login. MAIL_FROM is the sender's address, and SITE_URL is where a mail's links lead. Without these the server starts, but nobody can join. SMTP=log prints the mail instead.
