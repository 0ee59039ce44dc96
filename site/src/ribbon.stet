// A strip that shows where each of a game's days went, from its start to today.
import ../../src/games { Summary }
import ../../src/ledger { Turn }
import ./summaries
import ./wording

type Owner = white | black | mail | leave

data Stretch { owner: Owner, days: Int, label: Text }

fn stretches(game: Summary, turns: [Turn]) -> List<Stretch> {
  var all = List<Stretch>()
  for turn in turns {
    subject = "{summaries.name(game, turn.side)}'s move {turn.move}"
    owner: Owner = if turn.side is :white { :white } else { :black }
    all.push(Stretch { owner, days: turn.thinking_days else 0, label: subject })
    all.push(Stretch {
      owner: :leave,
      days: turn.leave_days else 0,
      label: "Leave during {subject}",
    })

    all.push(Stretch { owner: :mail, days: turn.mail_days else 0, label: "{subject} in the mail" })
  }

  all.filter(stretch => stretch.days > 0)
}

pub view Ribbon(game: Summary, turns: List<Turn>) {
  live drawn = stretches(game, turns)

  if @drawn.is_empty() { return }
  <figure class="ribbon">
    <div class="strip" aria-hidden="true">
      for i, stretch in @drawn key i {
        <span
          class={stretch.owner.name}
          style.flex-grow={stretch.days}
          data-tip="{stretch.label}: {wording.days(stretch.days)}"
        ></span>
      }
    </div>
    <figcaption class="row">
      for owner in Owner.all {
        days = @drawn.filter(stretch => stretch.owner == owner).sum(stretch => stretch.days)
        if owner is :leave and days == 0 { continue }
        <span class="with-icon">
          <i class={owner.name}></i>"{caption(game, owner)}: {wording.days(days)}"
        </span>
      }
    </figcaption>
  </figure>
}

fn caption(game: Summary, owner: Owner) -> Text {
  match owner {
    :white => "{summaries.name(game, :white)} thinking"
    :black => "{summaries.name(game, :black)} thinking"
    :mail => "In the mail, charged to nobody"
    :leave => "On leave, charged to nobody"
  }
}
