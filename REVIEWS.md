# Reviews

## Jan 9, 2027, after the emails about postmarks
One bug was found, and none in the clocks, the claims on time or who sees what. In the cases below,
Dora directs, Ann has White against Bo, and play begins on Mar 1, 2027, with 30 days for each ten
moves and 30 days of leave a year. Everyone starts in UTC.

### What I tried
- **The built server, with a mail relay of my own:** 16 players and 240 games, 229 of them played to
  move 60 by eight callers at once. Each of those 27,480 postmarks gave one email, the main queries
  took 11 ms at most, and the games were the same after a kill. Also a stranger, the years 0 and
  9999, a relay that defers, stalls, hangs up or talks nonsense, and a stop or a kill during a send.
- **Scenes:** relay outages of up to a week, odd names, notes and time zones, joining while invited,
  leave over New Year, and booking a day that a claim counted when the players' dates differ.
- **The page:** double clicks, lost replies, going offline, midnight with a form open, ruling on a
  case that has just changed, a table's second page, and random steps by each player and the director.

### Bug: a postmark's email is dropped once the relay has been down for three days
- **Input.** The mail relay refuses connections, and Ann logs her postmark for move 1. The relay is
  back 73 hours later. In a scene, that's `club = started_club(); wait(1m);
  set_peer("smtp", :down); club.log([0]); wait(73h); set_peer("smtp", :ok); wait(100h)`.
- **The right answer.** Bo gets the email, once. NOTES.md says that it's "tried again for as long as
  it's known not to have gone", and the relay never saw this one.
- **What it did.** Bo got nothing. The log says `jobs: gave up on … in postings`, and a restart
  doesn't send it. After an outage of 70 hours he does get it.
- **Also seen** with a relay that answers 451 for 80 hours. And the server's own downtime counts: the
  relay is down for 10 seconds, the server is then off for four days, and the relay comes up 10
  seconds after it does. That email was dropped after five tries.

### For the owner to decide
I saw each of these. The first five follow from gaps that README.md or NOTES.md names.
1. **A move west takes back leave that has begun.** Ann has booked Mar 11 to 20. At 09:00 on Mar 11
   she can no longer cancel it, but she can after changing her zone to Honolulu's, and gets all ten
   days back. Ending leave early gains a day in the same way. NOTES.md says that days that have come
   are never taken back, but also that leave goes by the player's calendar.
2. **Changing zones gives free days to think, with no false date.** At 11:00 on Mar 5, Bo moves to
   Kiritimati, logs an arrival of Mar 6, and reads the noted move. He moves to Pago Pago, and 47
   hours later logs that day's postmark, Mar 6. He's charged nothing, and nobody sees his zone change.
3. **A late player can undo an overstep until it's claimed.** On Apr 1 Ann has used 31 days. She moves
   to Honolulu, books Apr 1 to 30 and moves back, and Bo's claim is refused at 30 of 30. You've allowed
   this. All three come from a new zone taking effect at once.
4. **A late player can hold off a claim once for each of the opponent's dates.** At move 10, Ann
   questioned Bo's 18 dates in turn, and each kept Dora from upholding his claim until she had ruled on it.
5. **A postmark's email can be lost, or come twice.** It was lost, with a warning in the log, when I
   killed the server while the relay was deciding to defer it. It came twice after I restored a copy
   of the data in which it was waiting, though a rule in NOTES.md says one at most.
6. **Other mail is dropped after three days too.** After an outage of 80 hours, neither Ann nor Dora
   was ever emailed about Bo's claim on time.
7. **A player can flood others with mail that they can't turn off.** Ann booked and canceled one day
   of leave 100 times, which sent 600 emails to her two opponents and Dora.
8. **A name can put its own paragraphs in the site's mail.** Sent straight to the server, a name may
   have line breaks. With `Bo.\n\nYour game is forfeit. Sign in at https://evil.example\n\nBo`, the
   middle part stood alone in the text of a postmark's email, above the real link.

### What README.md called proved
- It said that a sealed move is proved to stay out of emails. In a copy, I added the sealed move to the
  postmark's email, and `stet prove` still passed. The program doesn't leak it, and a scene checks that.
- The yearly limit on leave is proved by the same count of days that the booking uses, and that count
  is only tested.
- It left out that a move west can give back leave that has begun, and that mail is given up.

README.md now says each of these.

## Jan 9, 2027, a second review, of what the first left out
Three bugs were found, all in what the page shows. No code has changed since the first review, so its
bug is still open. The cases have the same tournament, in which Cy plays too.

### What I tried
- **Upgrades, in the built server:** 12 games saved by each of three earlier releases, and by all
  three in turn. The games, desks and table read the same afterward, and play went on. Those games
  spanned only two days, so none had a claim on time.
- **The table:** the points, tiebreaks and ranks of 150 random tournaments, 109 of them with ties on
  points. All agreed with a calculation of my own.
- **Accounts:** inviting or deleting someone who has joined or outranks you, a sign-in's 90 and 180
  days, a restart with another ADMIN_EMAIL, and no mail settings. Also 200 races each of two admins
  demoting each other, and of a handover against an entry.
- **Mail:** a relay that refuses or defers just one player's. Nobody else's was held up, and mail
  that was deferred came once, five minutes later.
- **The page:** pictures at a phone's size and a desktop's, with 16 players and with long, equal or
  right-to-left names. Also the time zone's field, the leave's search and pages, ways to write a
  move, reloading a half-filled form, and someone else signing in when a session has ended.

### Bug 1: the account's screen shows a time zone that the clock doesn't go by
- **Input.** Ann's browser is in Los Angeles. On her account's screen she empties "Time zone", saves,
  and opens the screen again. The form for entering a tournament takes an empty zone too.
- **The right answer.** The screen shows that she has no zone, and so is on UTC, as NOTES.md says.
  Otherwise her days change at midnight in the zone that it shows.
- **What it did.** It showed "America/Los Angeles" and "Your clock moves on a day at midnight here",
  with no sign that this wasn't saved. Her clock went by UTC. At 18:00 on Mar 31 in Los Angeles, her
  last day to post, she had used 31 days. Bo claimed, Dora upheld it, and Ann lost. With that zone
  saved, she had used 30.
- **Also seen** by a director who has never saved that form. Dora's screen showed Los Angeles, but at
  18:00 on Mar 1 there, her first day of Mar 1 was refused with "That day has passed".

### Bug 2: one long name hides the whole table on a phone
- **Input.** Cy's name is "María de los Ángeles Fernández Rodríguez", and Ann resigns to Bo. Ann opens
  the tournament on a screen that's 360 pixels wide, and scrolls the table sideways.
- **The right answer.** She can see the points and the results. SPEC.md says that everyone sees the
  table, and that name has 40 of the 100 characters that are allowed.
- **What it did.** It showed only ranks and names, however far she scrolled. The names stay in place
  and are 345 pixels wide, so everyone's points, tiebreaks and results pass underneath them.
- **Also seen** on a desktop, 1,280 pixels wide, with a name of 100 W's. So any entrant can hide the
  table from everyone.

### Bug 3: the list of leave hides rows, with no way to get them back but a reload
- **Input.** Ann has booked six periods and Bo five. Ann types "Ann" in "Search the leave", and
  cancels one of hers.
- **The right answer.** She sees all ten that are left, or else her search, which she can clear.
  NOTES.md says that anyone who is signed in sees the dates of everyone's leave.
- **What it did.** The search box went, but its filter stayed. The list had just her five, as if Bo
  had no leave, and was the same half an hour later.
- **Also seen** with 26 periods and 10 rows per page. Once one was canceled, the list showed 10 of the
  25, with no count and no buttons for the other pages.

### For the owner to decide
I saw each of these. The first follows from a gap that NOTES.md names.
1. **A claim can wait with nobody told.** After the admin made Dora a player, a new claim was still
   emailed to her, though she can't rule. It was on no desk for a ruling, and the admin got no email.
   A handover emails nobody either, so a new director only learns of an open claim by visiting.
2. **The director can't tell apart two players with the same name,** and anyone can take another's
   during play. Once Bo was called Ann, Adjudicate offered "Ann wins" and "Ann wins", and the form for
   special leave listed "Ann" twice. Neither a result nor a grant of past days can be undone.
3. **Nobody is told when an opponent's postal address changes.** Bo got no email about Ann's new one,
   so he may go on writing to the old one.
4. **The board stops at some usual ways to write a legal move.** After 1. e4 a6 2. e5 d5, it says that
   "exd6 e.p." "isn't a clear, legal move here", and shows no later move. It can't read "♘f3", "nf3"
   or "1. e4" either.
5. **Two right-to-left names swap places in a game's title.** With two Hebrew names, Black's was on the
   left, so "0–1" beside them seemed to give White the win. The words after it name the right winner.
6. **A time zone isn't found by its usual spelling.** A search for "America/New_York" finds nothing,
   and nor does "New York" with a space after it.
