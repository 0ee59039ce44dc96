// What can be looked up in the saved data. Who may see it is for src/access.stet to say.
part of state

// The date where this user lives, or in UTC if they haven't said where that is.
pub fn State.today_for(self, user_id: Str, now: Moment) -> Date {
  name = @zones.get(user_id) else return time.date(now)
  tzdata.load(name)?.to_local(now).date else time.date(now)
}

// A game goes by the calendar of the player who has its next date to log, since only their clock
// can be running. Its calendar stops on the day that it ends.
pub fn State.today_in(self, game: Game, now: Moment) -> Date {
  // The rules and the mutations both go by this, so they wouldn't disagree about a slip in it.
  claim result == match (game.outcome, game.dates.size % 4) {
    (some(outcome), _) => outcome.ended_on
    (none, 0 | 1) => @today_for(game.white_id, now)
    (none, _) => @today_for(game.black_id, now)
  }

  if game.outcome is some(outcome) { return outcome.ended_on }
  @today_for(game.player_id(side_at(game.dates.size)), now)
}

pub fn State.tournament_of(self, game: Game) -> Tournament {
  @tournaments.get(game.tournament_id) else panic("a tournament that has started is never removed")
}

// The White and the Black of each game in a tournament.
pub fn State.pairs_in(self, tournament_id: Str) -> List<(Text, Text)> {
  claim every id: Text {
    if @games.row(id) is some(game) and game.tournament_id == tournament_id {
      result.has((game.white_id, game.black_id))
    }
  }

  claim every pair in result {
    any id: Text {
      @games.row(id) is some(game)
        and game.tournament_id == tournament_id
        and pair == (game.white_id, game.black_id)
    }
  }

  found = @games.all_with_key(it => it.tournament, tournament_id).values()
  found.map(game => (game.white_id, game.black_id))
}

// Whether this user has a game that's in play.
pub fn State.is_playing(self, user_id: Str) -> Bool {
  claim result == any id: Text {
    @games.row(id) is some(game)
      and game.outcome is none
      and (game.white_id == user_id or game.black_id == user_id)
  }

  @games.all_with_key(it => it.player, user_id).values().any(game => game.outcome is none)
}

// The ids of a player's games in one tournament that are in play.
pub fn State.games_in_play(self, tournament_id: Str, player_id: Str) -> List<Text> {
  claim every id: Text {
    result.has(id) == (@games.row(id) is some(game) and game.is_played_by(tournament_id, player_id))
  }

  @games.all_with_key(it => it.playing, (tournament_id, player_id)).keys()
}

pub fn State.is_playing_in(self, tournament_id: Str, player_id: Str) -> Bool {
  not @games_in_play(tournament_id, player_id).is_empty()
}

// The day on which each claim on time that's open against a player in one tournament was made. A
// claim lapses when its game ends.
pub fn State.claim_days(self, tournament_id: Str, player_id: Str) -> List<Date> {
  claim every day: Date {
    result.has(day) == any id: Text {
      @games.row(id) is some(game)
        and game.is_played_by(tournament_id, player_id)
        and game.claim_days(player_id).has(day)
    }
  }

  var days = List<Date>()
  ids = @games_in_play(tournament_id, player_id)
  for done, id in ids {
    invariant every day: Date {
      days.has(day) == any seen in ids[..done] {
        @games.row(seen) is some(game) and game.claim_days(player_id).has(day)
      }
    }

    game = @games.get(id) else panic("it has just been found")
    days.append(game.claim_days(player_id))
  }

  days
}

pub fn State.leave_of(self, tournament_id: Str, player_id: Str) -> Leave {
  @leave.get((tournament_id, player_id)) else Leave {}
}

pub fn State.wants_alerts(self, user_id: Str) -> Bool { @alert_choices.get(user_id) else true }
