// Plays generated games against the server and against the model in src/model.tests, and compares
// each answer and each player's screen.
import calls { Edit, Seen }
import server/scenarios { Checkpoint, TestClient, checkpoint, wait }
import ../share/reading { Reading }
import ../share/sides { Side }
import ./alerts
import ./cases { CaseFile }
import ./dates
import ./games { Detail }
import ./helpers/calendar { day }
import ./helpers/club { Club, started_club }
import ./helpers/rows { spring_open }
import ./helpers/users { own_id, set_profile }
import ./leaves
import ./main { play }
import ./model {
  Answer, Email, Holiday, Model, Player, Stage, Step, allowance, allowed, leave_days, owner,
}
import ./moves
import ./questions
import ./results
import ./saved_case { Question }
import ./saved_leave { Period }
import ./saved_tournament { Terms }
import ./state { MoveText }
import ./time_claims
import ./wording { spelled }

with scenarios

test "the server takes just the steps that the rules allow" (steps: [Step; 60]) {
  set_time_limit(5m)

  // The steps that end a game go last, or few games would get far.
  play_both(steps.sorted_by(step => step is :resign(_) | :accept_draw(_)))
}

pub fn play_both(steps: [Step]) {
  play(() => {
    club = started_club(allowance, terms: Terms { ..spring_open, leave_days })
    since = checkpoint()
    var model = Model {}
    for step in steps {
      was = copy model
      answer = model.try_step(step)
      if answer is :skipped { continue }
      if model.hour > was.hour { wait(1h * (model.hour - was.hour), jumps: 1) }
      expect answer_to(club, was, step) == answer
      for player in Player.all { check_screen(club, model, player) }
      check_cases(screen(club, club.dora).cases, model)
      if model.holidays != was.holidays { check_leave(club, model) }
    }

    check_emails(club, model, since)
  })
}

fn client(club: Club, player: Player) -> TestClient {
  if player is :ann { club.ann } else { club.bo }
}

fn side(player: Player) -> Side {
  if player is :ann { :white } else { :black }
}

fn screen(club: Club, viewer: TestClient) -> Detail { viewer.send(Server.games.one(club.game_id)) }

// The server may only refuse a call as a mistake, and never by failing itself.
fn answer_to(club: Club, was: Model, step: Step) -> Answer {
  send(club, was, step) catch refusal {
    expect refusal.kind is :invalid | :forbidden
    return if refusal.kind is :invalid { :invalid } else { :forbidden }
  }

  :taken
}

fn send(club: Club, was: Model, step: Step) fails calls.CallError {
  id = club.game_id
  match step {
    :pass(_) | :pass_hours(_) | :pass_fortnight => {}
    :move_house(by, home) => set_profile(client(club, by), "1 New Street", zone: home.zone)
    :log(days_ago) => {
      slot = was.days.size
      client(club, owner(slot)).send(Server.dates.log(id, slot, day(was.date_at(slot, days_ago))))
    }
    :log_with_note => {
      slot = was.days.size
      client(club, owner(slot)).send(Server.dates.log(id, slot, day(was.date_at(slot, 0)), "e4"))
    }
    :set_alerts(by, is_on) => client(club, by).send(Server.alerts.turn(is_on))
    :correct(back, days_ago) => {
      slot = was.slot_at(back + 1)
      change = Edit.of(day(was.days[slot]), day(was.date_at(slot, days_ago)))
      _ = client(club, owner(slot)).send(Server.dates.correct(id, slot, change))
    }
    :toggle_note(back) => {
      slot = was.slot_at(back + 1)
      change: Edit<MoveText?> = if was.noted.has(slot) {
        Edit.of("e4", none)
      } else {
        Edit.of(none, "e4")
      }

      _ = client(club, owner(slot)).send(Server.moves.note(id, slot, change))
    }
    :question(by, back) => {
      slot = was.slot_at(back)
      seen = Seen.of(Question { slot, logged: was.days.get(slot).map(it => day(it)) })
      client(club, by).send(Server.questions.raise(id, seen, "Hm."))
    }
    :claim(by) => client(club, by).send(Server.time_claims.raise(id, none))
    :answer(by, back) => client(club, by).send(Server.cases.answer(id, was.plea_at(back), "No."))
    :withdraw(by, back) => client(club, by).send(Server.cases.withdraw(id, was.plea_at(back)))
    :uphold(back, days_ago) => rule(club, was, was.plea_at(back), days_ago)
    :dismiss(back) => rule(club, was, was.plea_at(back), none)
    :offer_draw(by) => client(club, by).send(Server.results.offer_draw(id))
    :decline_draw(by) => client(club, by).send(Server.results.drop_offer(id, side(by.rival())))
    :accept_draw(by) => client(club, by).send(Server.results.accept_draw(id))
    :resign(by) => client(club, by).send(Server.results.resign(id))
    else => send_leave(club, was, step)
  }
}

fn send_leave(club: Club, was: Model, step: Step) fails calls.CallError {
  id = club.tournament_id
  if step is :cancel_leave(of, back, is_by_director) | :end_leave(of, back, is_by_director) {
    (player_id, seen) =
      (own_id(client(club, of)), Seen.of(period(was.holiday_at(of, back) else never)))
    sender = if is_by_director { club.dora } else { client(club, of) }
    if step is :end_leave(_, _, _) { return sender.send(Server.leaves.end(id, player_id, seen)) }
    return sender.send(Server.leaves.cancel(id, player_id, seen))
  }

  wanted = was.asked_for(step)
  (player, first_day, last_day) = (client(club, wanted.of), day(wanted.first), day(wanted.last))
  if wanted.is_special {
    club.dora.send(Server.leaves.grant(id, own_id(player), first_day, last_day, "Flu."))
  } else {
    player.send(Server.leaves.book(id, first_day, last_day))
  }
}

fn period(holiday: Holiday) -> Period {
  Period {
    first_day: day(holiday.first),
    last_day: day(holiday.last),
    is_special: holiday.is_special,
  }
}

// With no `days_ago`, Dora dismisses the case.
fn rule(club: Club, was: Model, number: Int, days_ago: Int?) fails calls.CallError {
  seen = Seen.of(screen(club, club.dora).cases[number])
  verdict: saved_case.Verdict = if days_ago is none { :dismissed } else { :upheld }
  match was.pleas[number].slot() {
    some(slot) => {
      date = days_ago.map(count => day(was.date_at(slot, count)))
      club.dora.send(Server.questions.rule(seen, verdict, date, "So."))
    }
    none => club.dora.send(Server.time_claims.rule(seen, verdict, "So."))
  }
}

fn check_screen(club: Club, model: Model, player: Player) {
  shown = screen(club, client(club, player))
  (summary, is_in_play) = (shown.summary, model.end is none)
  expect summary.today == day(model.today())
  expect summary.white.clock == reading(model, :ann, model.move_of(:ann))
  expect summary.black.clock == reading(model, :bo, model.move_of(:bo))
  expect summary.is_disputed == (is_in_play and not model.disputes().is_empty())
  expect summary.is_claimed == (is_in_play and model.has_claim())
  expect summary.draw_offer == if is_in_play { model.offered_by.map(side) } else { none }
  expect summary.outcome.map(it => (it.winner, it.ended_on))
    == model.end.map(it => (it.winner.map(side), day(it.on)))
  expect (shown.claim_refusal is none) == model.may_claim(player)
  expect summary.may_claim == model.may_claim(player)
  is_claiming =
    model.pleas.any(it => it.by == player and it.stage is :open and it.about is :time(_))
  expect summary.warnings.map(it => it.move)
    == if is_claiming { [] } else { model.at_stake(player) }
  claimed_move = model.oversteps(player.rival()).max() else model.move_of(player.rival())
  expect shown.clock_to_claim == reading(model, player.rival(), claimed_move)

  expect [summary.white.on_leave_until, summary.black.on_leave_until]
    == Player.all.map(it => model.away_until(it).map(day))
  in_time = if summary.deadline is some(date) and date >= summary.since { some(date) } else { none }
  expect in_time == model.last_day_to_post().map(day)
  (own_turns, move) = (shown.turns.filter(it => it.side == side(player)), model.move_of(player))
  expect (own_turns.filter_map(it => it.total).last() else 0) == model.charged(player, move)
  expect own_turns.sum(it => it.leave_days else 0)
    == model.days_held(player, move).count(date => model.is_away(player, date))

  entries = shown.turns.flat_map(turn => [copy turn.arrival, copy turn.postmark])
  expect entries.filter_map(entry => entry.date) == model.days.map(day)
  for slot, entry in entries {
    expect entry.earlier.size == model.corrections_of(slot)
    expect entry.is_settled == model.settled.has(slot)
    expect entry.may_correct == (owner(slot) == player and model.may_correct(slot))
    expect entry.may_question == model.may_question(player, slot)
  }
}

fn check_leave(club: Club, model: Model) {
  for player in Player.all {
    viewer = client(club, player)
    (roster, id) = (viewer.send(Server.leaves.of_tournament(club.tournament_id)), own_id(viewer))
    expect roster.balances[0].days_left == model.leave_left(player)
    expect roster.absences.filter(it => it.player.id == id).map(it => it.period)
      == model.holidays.filter(it => it.of == player).sorted_by(it => it.first).map(period)
  }
}

// Mail may be sent in any order.
fn check_emails(club: Club, model: Model, since: Checkpoint) {
  wait(1m)
  sent = since.outgoing_calls("MAIL").filter(it => it.header("subject").contains(" posted "))
  expect sent.map(it => "{it.header("to")} {it.body.words().list().join(" ")}").sorted()
    == model.emails.map(it => worded(club, it)).sorted()
}

fn worded(club: Club, email: Email) -> Text {
  (to, sender) = (email.to.name, if email.to is :ann { "Bo" } else { "Ann" })
  notes = List.filled_by(email.notes, i => if i % 2 == 0 { "{i / 2 + 1}. e4" } else { "e4" })
  moves = if notes.is_empty() { "" } else { "Moves so far: {notes.join(" ")} " }
  sentence = "Ann – Bo: {sender} posted move {email.move} on {spelled(day(email.posted_on))}."
  "{to}@example.com {sentence} {moves}https://app.example/games/{club.game_id}"
}

fn check_cases(files: [CaseFile], model: Model) {
  expect files.map(file => (file.raised_by, file.raised_on, stage(file)))
    == model.pleas.map(plea => (side(plea.by), day(plea.on), plea.stage))
  for i, plea in model.pleas {
    if plea.about is :time(move) {
      expect files[i].clock_now == reading(model, plea.by.rival(), move)
    }
  }
}

fn reading(model: Model, player: Player, move: Int) -> Reading {
  Reading { move, used: model.charged(player, move), allowed: allowed(move) }
}

fn stage(file: CaseFile) -> Stage {
  match file.status {
    :open => :open
    :withdrawn => :withdrawn
    :ruled(ruling) => if ruling.verdict is :upheld { :upheld } else { :dismissed }
  }
}
