// The phrases that several of the server's refusals and emails use.
import time { Date }
import zone
import ./account { name_of }
import ./saved_game { Game }
import ./state { State }

// As in "Mar 1, 2027".
pub fn spelled(date: Date) -> Text { zone.format("%b %-d, %Y", date.start_of_day()) }

// As in "Ann – Bo: Ann has resigned".
pub fn headline(db: State, doer_id: Str, game: Game, deed: Str) -> Text {
  title = "{name_of(db, game.white_id)} – {name_of(db, game.black_id)}"
  "{title}: {name_of(db, doer_id)} {deed}"
}
