# Reviews

## Jan 9, 2027, after the emails about postmarks
One bug was found, and none in the clocks, the claims on time or who sees what. In the cases below,
Dora directs, Ann has White against Bo, and play begins on Mar 1, 2027, with 30 days for each ten
moves and 30 days of leave a year. Everyone starts in UTC.

### What I tried
- **The built server, with a mail relay of my own:** 16 players and 240 games, 229 of them played to
  move 60 by eight callers at once. Each of those 27,480 postmarks gave one email, the main queries
  took 11 ms at most, and the games were the same after a kill. Also a stranger, the years 0 and
  9999, a relay that defers, stalls, hangs up or talks nonsense, and a stop or a kill during a send.
- **Scenes:** relay outages of up to a week, odd names, notes and time zones, joining while invited,
  leave over New Year, and booking a day that a claim counted when the players' dates differ.
- **The page:** double clicks, lost replies, going offline, midnight with a form open, ruling on a
  case that has just changed, a table's second page, and random steps by each player and the director.

### Bug: a postmark's email is dropped once the relay has been down for three days
- **Input.** The mail relay refuses connections, and Ann logs her postmark for move 1. The relay is
  back 73 hours later. In a scene, that's `club = started_club(); wait(1m);
  set_peer("smtp", :down); club.log([0]); wait(73h); set_peer("smtp", :ok); wait(100h)`.
- **The right answer.** Bo gets the email, once. NOTES.md says that it's "tried again for as long as
  it's known not to have gone", and the relay never saw this one.
- **What it did.** Bo got nothing. The log says `jobs: gave up on … in postings`, and a restart
  doesn't send it. After an outage of 70 hours he does get it.
- **Also seen** with a relay that answers 451 for 80 hours. And the server's own downtime counts: the
  relay is down for 10 seconds, the server is then off for four days, and the relay comes up 10
  seconds after it does. That email was dropped after five tries.

### For the owner to decide
I saw each of these. The first five follow from gaps that README.md or NOTES.md names.
1. **A move west takes back leave that has begun.** Ann has booked Mar 11 to 20. At 09:00 on Mar 11
   she can no longer cancel it, but she can after changing her zone to Honolulu's, and gets all ten
   days back. Ending leave early gains a day in the same way. NOTES.md says that days that have come
   are never taken back, but also that leave goes by the player's calendar.
2. **Changing zones gives free days to think, with no false date.** At 11:00 on Mar 5, Bo moves to
   Kiritimati, logs an arrival of Mar 6, and reads the noted move. He moves to Pago Pago, and 47
   hours later logs that day's postmark, Mar 6. He's charged nothing, and nobody sees his zone change.
3. **A late player can undo an overstep until it's claimed.** On Apr 1 Ann has used 31 days. She moves
   to Honolulu, books Apr 1 to 30 and moves back, and Bo's claim is refused at 30 of 30. You've allowed
   this. All three come from a new zone taking effect at once.
4. **A late player can hold off a claim once for each of the opponent's dates.** At move 10, Ann
   questioned Bo's 18 dates in turn, and each kept Dora from upholding his claim until she had ruled on it.
5. **A postmark's email can be lost, or come twice.** It was lost, with a warning in the log, when I
   killed the server while the relay was deciding to defer it. It came twice after I restored a copy
   of the data in which it was waiting, though a rule in NOTES.md says one at most.
6. **Other mail is dropped after three days too.** After an outage of 80 hours, neither Ann nor Dora
   was ever emailed about Bo's claim on time.
7. **A player can flood others with mail that they can't turn off.** Ann booked and canceled one day
   of leave 100 times, which sent 600 emails to her two opponents and Dora.
8. **A name can put its own paragraphs in the site's mail.** Sent straight to the server, a name may
   have line breaks. With `Bo.\n\nYour game is forfeit. Sign in at https://evil.example\n\nBo`, the
   middle part stood alone in the text of a postmark's email, above the real link.

### What README.md called proved
- It said that a sealed move is proved to stay out of emails. In a copy, I added the sealed move to the
  postmark's email, and `stet prove` still passed. The program doesn't leak it, and a scene checks that.
- The yearly limit on leave is proved by the same count of days that the booking uses, and that count
  is only tested.
- It left out that a move west can give back leave that has begun, and that mail is given up.

README.md now says each of these.
