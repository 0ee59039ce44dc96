// One game: whose letter it's waiting for, its clocks and its dates.
import ../../share/sides { Side }
import ../../src/games { Detail }
import ./board { Board }
import ./case_card { CaseCard, Quote }
import ./claim_banner { ClaimBanner }
import ./clocks { ClockCard }
import ./envelope { Envelope }
import ./layout { Shell }
import ./ledger_table { LedgerTable }
import ./result_controls { AdjudicateButton, DrawOffer, PlayerButtons }
import ./ribbon { Ribbon }
import ./summaries

view GameScreen(id: Text) at "/games/{id}" in Shell {
  live detail = await Server.games.one(id)
  live game = @detail.summary

  <title>{summaries.title(@game)}</title>
  <header>
    <hgroup>
      <h1>{summaries.title(@game)}</h1>
      <p>
        <a href="/tournaments/{@game.tournament_id}">{@game.tournament}</a>
        " · Directed by {@detail.director}"
      </p>
    </hgroup>
    if @game.outcome is none and @game.my_side is not none { <PlayerButtons game={@game}/> }
    if @game.outcome is none and @detail.is_directing { <AdjudicateButton game={@game}/> }
  </header>
  <Overview detail={@detail}/>
  if not @detail.cases.is_empty() {
    <section>
      <h2>"Questions and claims"</h2>
      for file in @detail.cases.reversed() key file.number { <CaseCard game={@game} file={file}/> }
    </section>
  }
  <section>
    <h2>"Where the days went"</h2>
    <Ribbon game={@game} turns={@detail.turns}/>
    <LedgerTable game={@game} turns={@detail.turns}/>
  </section>
}

view Overview(detail: Detail) {
  live game = detail.summary

  // The move that's being typed, and the slot that it's for.
  var typed: (Size, Text) = (0, "")
  live diagram = board.follow(detail.turns, if @typed.0 == @game.next_slot { @typed.1 } else { "" })

  <div class="overview">
    <div class="stack">
      <Envelope game={@game} on.note={@typed = (@game.next_slot, value)}>
        if detail.opponents_address is some(address) and @game.my_side is some(side) {
          <address class="typed">"{summaries.name(@game, side.other())}\n{address}"</address>
        }
        if @game.outcome?.ending is some(:adjudication(reasons)) {
          <Quote speaker="The director" text={reasons}/>
        }
      </Envelope>
      if @game.draw_offer is some(side) { <DrawOffer game={@game} offered_by={side}/> }
      <div class="clocks">
        for side in Side.all {
          <ClockCard game={@game} side={side} allowance={detail.allowance}/>
        }
      </div>
      if @game.outcome is none
          and @game.my_side is some(side)
          and detail.clock_to_claim is some(clock) {
        <ClaimBanner game={@game} late={side.other()} clock={clock} refusal={detail.claim_refusal}/>
      }
    </div>
    if @diagram is some(diagram) {
      <Board diagram={diagram} bottom={@game.my_side else :white}/>
    }
  </div>
}
