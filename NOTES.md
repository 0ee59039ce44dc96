# Notes

## Rules that always hold
### Dates
- Players enter only their own dates: the day that a letter reached them, and the day that they
  posted their reply. The one exception is the director's ruling on a date that was questioned.
- A letter can't arrive before it was sent, and a reply can't be posted before the letter that it
  answers arrived.
- Nobody logs a day that hasn't come yet.
- No date is erased, and every change to one stays on the game's record, which has no others.
- A player can only question their opponent's dates, and never the start.
- A player can't change a date that's in dispute, or one that the director has ruled on.
- No player's own correction puts an arrival after the day on which it opened a noted move. That's
  the day on which they logged it, by their own calendar, if the letter had a note then.

### Clocks
- A player is charged the days after a letter's arrival, up to and including their reply's postmark
  or today, apart from those on which they're on leave. They're charged no others.
- Days in transit are charged to nobody.
- No screen shows a time zone as a player's own unless their clock goes by it.
- The allowance grows by the same number of days every ten moves, and unused days carry over.
- A claim on time is refused unless the allowance was exceeded by the move that it quotes, and no
  date in that game is in dispute. Both have to be true again when the director upholds it.
- No overstep lapses until the opponent has played on when they could have claimed it. So one at
  move 10, 20 and so on can be claimed however far the game has gone, unless it was given up.
- The opponent gives it up only by logging a postmark, for their reply to that move or a later one,
  while the dates show the overstep and no date in that game is in dispute. They can still claim
  until the next allowance comes. After that it's gone for good, whatever is questioned or corrected.
  That's so even if they have a claim open, or have made that day's.
- In a game from before oversteps were kept, every overstep whose next allowance had come has lapsed,
  even one that a false date was hiding. Any other stands until a new postmark gives it up.

### Leave
- Nobody is charged for a day of their leave, and leave never changes an opponent's clock or a
  finished game.
- Nobody has more booked leave in a calendar year than the terms give.
- Leave takes off a day that was already charged only when the director grants it. Booking,
  cancelling or ending leave is refused if it would change a clock as it stands.
- Booked leave never takes off a day that an open claim counted. So while a claim on time is open
  against a player, they can't book the day that it shows, or an earlier one, in that tournament,
  and the refusal says why.
- Only a player books their own leave, and only the tournament's director grants special leave. A
  player's leave in a tournament never overlaps, and its days that have come are never taken back.
  Those go by the player's calendar at that moment.

### Results
- Only a tournament's own director rules in it, and a director never plays in their own tournament.
- Nobody loses unless they resign or the director rules so. Nobody draws unless both players agree
  or the director rules so.
- A game begins on its tournament's first day, with no days on either clock, and ends on the day
  that its result is saved.
- A finished game never changes. Nor do a game's players, its start or its allowance.
- Nobody is entered in a tournament by someone else, and its field is fixed once it starts.
- Only its director starts a tournament, and everyone in it is then paired with everyone else.

### Mail
- An outage never loses an email that's known not to have gone, unless its reader's account is
  disabled meanwhile. Each other one about a start, postmark, question, claim, ruling, result or
  leave comes within a day of the relay and the server both working again. It's given up, with a
  line in the log, only if the relay refuses it for good, or if it's a postmark's email that may
  already have gone.
- A disabled account is sent no mail about play, and none is kept for it, even mail that an outage
  had held up. So that mail doesn't come if the account is enabled again. Dropping it isn't logged.
- A postmark sends one email at most, and only to that game's other player. So if the server dies or
  the relay falls silent just as it's handed over, it isn't sent again. That leaves out restoring a
  backup in which it was waiting.
- A postmark's email leaves out that letter's move, and is the same whether or not one is noted.
- Only a player turns their own emails about postmarks off or on, and none is sent for a postmark
  that's logged while they're off.

### Who sees and does what
| Who | Sees | Does |
|-|-|-|
| A visitor | The sign-in form | Creates an account |
| Anyone who is signed in | Every table, whose letter each game is waiting for, and each game's dates, clocks and opened moves, and the dates of everyone's leave | Enters tournaments |
| A game's two players | Each other's postal address while it's in play, and what was written in its disputes | Log and correct their own dates, question the other's, claim on time, resign and agree a draw, and book, cancel or end their own leave |
| A director | What was written in their tournaments' disputes, and everyone's email address | Opens and starts tournaments, rules and grants special leave in their own, and invites players |
| An admin | The same as a director | The same, and gives out roles, disables accounts, and hands a tournament that they aren't playing in to another director |

- Nobody else sees a postal address, not even a director or an admin.
- Only a director or an admin sees anyone else's email address.
- Only the player and their tournament's director can read the reason for special leave. After a
  handover that's the new director, and no longer the old one.
- A player has a postal address for as long as they have a game in play, since their opponent's
  clock would run with nowhere to write to.
- A move that's noted with a postmark is hidden from all but its sender until its arrival is logged
  or the game is over, even in email. Otherwise the opponent could think about it for free.

## Other rules
### Days and time zones
- A day is a calendar day, so a reply that's posted on the day of arrival costs nothing. A player
  who uses their very last day is still in time.
- A player's days change at midnight in the time zone on their account, or in UTC if it has none.
  Their leave goes by that calendar, even when the director grants or ends it. A game's clocks, its
  cases and its last day go by the calendar of the player who has its next date to log.
- A player can change their zone at any time, and moving west can take up to two days off a clock
  that's running. An open claim then can't be upheld until those days have passed again. With no
  claim open against the player, they can book those days as leave.
- The account's form, which is also the one for entering a tournament, names the saved zone. With
  none, it says that the days change at midnight UTC, and offers the browser's. A zone that's
  offered or chosen is marked as not saved yet, and becomes theirs only when they save the form.
- A zone is picked from the list, or its whole name is typed as the list spells it. Once the list
  has shown it, one press saves it with the rest of the form. Other words are refused with "Choose
  one of the options.", and save nothing.

### Accounts
- The brief's "everyone" is all who are signed in. A sign-in lasts 180 days, or 90 without a visit.
- An admin keeps their powers when they play, so they can disable their opponent or demote their own
  director. One who isn't playing can hand a tournament to themselves, and so read its disputes and
  the reasons for its special leave.
- A disabled player's clocks run on. A director who is made a player can no longer rule.

### Tournaments
- A tournament has 2 to 16 places, and is a single or a double round robin.
- Entering takes a postal address, and the start waits if an entrant has since removed theirs. The
  director can turn an entry down, or cancel, until the start. Someone who is turned down may enter
  again.
- The first day is from today to 90 days ahead, and can't have passed for any entrant, since White's
  clocks run from it.

### Dates and noted moves
- Dates are logged in order, so an arrival waits for its sender to log the postmark. They can be
  logged late.
- A date can be corrected three times, and not while a claim on time is open.
- A correction that's refused because its arrival opened a move gives the day of that, and the
  reason, even if the note has since been changed or removed. That limit doesn't bind the director,
  or an arrival that was logged before the limit came in.
- A noted move isn't binding, so its sender can change it, and the server doesn't check that it's
  legal. The board stops at a move that it can't follow.

### Questions and claims
- A date can be questioned once, and once more for each time that it has been corrected.
- A player's clock doesn't start until their arrival is logged. If it's missing, the sender can
  question it after 14 days, and every 14 days from then, and the director may set it. Those days
  leave out the recipient's leave.
- The other player can answer a question or a claim once. Whoever raised it can withdraw it, and it
  lapses if the game ends. Play and the clocks go on meanwhile.
- A player can have one claim open, and make one a day, so the next waits until the game's calendar
  has passed the day of the last. A claim that's dismissed can be made again.
- A claim quotes the days used and allowed by the move that it's about, which is the latest overstep
  that stands. It keeps what it quoted, and stays good as play goes on. It can only be dismissed
  while the player is no longer over, or while a date is in dispute, which the director is told to
  settle first.
- The desk shows when a player can claim, and never lists that game under "Nothing to do for now".
- The postmark form warns of any overstep that it would give up, unless that player's claim is with
  the director. If the game has changed so that the form should have warned and didn't, the postmark
  is refused, and can be sent again.

### Leave
- A tournament's terms give each player 0 to 90 days of leave for each calendar year. The form
  suggests 30, and a tournament from before there was leave gives 0.
- A player with a game in play books leave by its first and last day, both included, for all their
  games in that tournament. It begins tomorrow at the earliest, and not before the tournament's
  first day, and ends at most 365 days from today.
- Each booked day counts against the year that it falls in, whether or not a clock was running, and
  nothing carries over. A booking that exceeds a year's days is refused whole, saying how many are
  left.
- The director can grant special leave to a player with a game in play, with a reason, and confirms
  first. It doesn't count against the year, and may begin as early as the tournament's first day,
  even during a claim. It has the same limit on its last day.
- A player can cancel their leave before it begins, or end it before its last day, which makes today
  its last. Unused days come back. The director can do the same to special leave, and to no other.
- A player can play on during leave, without ending it, and their clock isn't shown as running.
  Someone whose periods follow without a gap is shown as on leave until the end of the last.
- Claims, oversteps and warnings go by the clocks with leave taken off. The last day to post is the
  latest that would be in time, counting leave that's still to come.

### Results
- Only the players see a draw offer. It lapses when the other player logs a postmark, or when its
  maker claims on time.
- The director can adjudicate any game that's in play, with reasons that everyone can read.
- A win is 1 point and a draw ½. Ties are broken by Sonneborn-Berger, and are otherwise shared.

### Mail
- Entrants are emailed when a tournament starts. A game's players and director are emailed about
  each question, claim, ruling and result. A player, their opponents in play and the director are
  emailed the dates of a change to that player's leave. Nobody is emailed about what they did
  themselves.
- When a player logs a postmark, their opponent is emailed, even if either is on leave. The subject
  is as in "Ann – Bo: Ann posted move 2 on Mar 12, 2027", and the text is that sentence, a line such
  as "Moves so far: 1. e4 e5", and the game's link.
- That line has the earlier letters' noted moves in order, as they were written when the postmark
  was logged, with the number before each of White's. It stops before the first letter that has no
  note, and is left out if that leaves none.
- Emails about postmarks begin turned on, for older accounts too, and a player turns them off and on
  again on their account's screen. What counts is whether they were on when the postmark was logged.
- A relay refuses an email for good when it says that the address or the message is bad, as with
  550. One that may only mean a sending limit or a wrong setting, such as 554, is tried again.

### Screens
- Names may be equal. So each choice in an adjudication gives the color, as in "Ann (White) wins". A
  tournament's director sees each player's email address beside their name in its entries and its
  list of leave, and when granting, cancelling or ending special leave, in the confirmation too. So
  does an admin who is choosing a new director.
- From 360 pixels wide, for any viewer and any names, no screen scrolls sideways as a whole. The
  table shows ranks, names and points without scrolling, each tiebreak and result can be scrolled
  into view, and the list of games shows where each stands. A long name wraps, and is only shortened
  in a column's heading and in the bar at the top.
- On the account's screen, and on a tournament's before it starts, cards stand side by side only
  where each is at least 280 pixels wide. Otherwise they stand one above the other, each as wide as
  the page inside its margins.
- Every row of a list stays within reach without a reload, however the list grows or shrinks. A
  search box comes with the 11th row and page buttons with the 26th, and each stays for as long as
  it hides a row.
