// A question or a claim: what it's about, what was said, and what the viewer can do next.
import calls
import icons { Icon }
import locale
import ../../share/reading { Reading }
import ../../src/cases { CaseFile }
import ../../src/games { Summary }
import ../../src/saved_case { Question, Words }
import ./ruling_form { RulingForm }
import ./summaries
import ./wording

pub view CaseCard(game: Summary, file: CaseFile) {
  live decision = calls.deciding_on(file)
  live is_open = file.status is :open and game.outcome is none

  <article class="card stack case" class.open={@is_open}>
    <div class="row">
      <h3 class="with-icon">
        <Icon name={if file.matter is :time(_) { icons.flag } else { icons.calendar_search }}/>
        {heading(game, file)}
      </h3>
      <span class="badge end" class.warning={@is_open}>{status(game, file)}</span>
    </div>
    <p class="facts muted">{facts(game, file)}</p>
    if file.words is some(words) { <Exchange game={game} file={file} words={words}/> }
    if file.may_answer { <AnswerForm file={file}/> }
    if file.may_withdraw { <Withdrawal file={file}/> }
    if file.may_rule { <RulingForm game={game} seen={@decision.seen}/> }
  </article>
}

fn heading(game: Summary, file: CaseFile) -> Text {
  who = summaries.name(game, file.raised_by)
  match file.matter {
    :date(question) => "{who} questions {summaries.date_name(game, question.slot)}"
    :time(_) => "{who} claims a win on time"
  }
}

fn status(game: Summary, file: CaseFile) -> Str {
  match file.status {
    :open => if game.outcome is none { "With the director" } else { "Lapsed" }
    :withdrawn => "Withdrawn"
    :ruled(ruling) => if ruling.verdict is :upheld { "Upheld" } else { "Dismissed" }
  }
}

fn facts(game: Summary, file: CaseFile) -> Text {
  details = match file.matter {
    :date(question) => date_facts(file, question)
    :time(claimed) => clock_facts(summaries.name(game, file.raised_by.other()), file, claimed)
  }

  "Raised on {locale.date(file.raised_on)}. {details}"
}

fn date_facts(file: CaseFile, question: Question) -> Text {
  then = question.logged.map(date => "It was logged as {locale.date(date)}.")
    else "No arrival had been logged."
  match file.status {
    :ruled(ruling) if ruling.date is some(date) =>
      "{then} The director settled it as {locale.date(date)}."
    :open if file.date_now is some(date) and question.logged is none =>
      "{then} It has since been logged as {locale.date(date)}."
    else => then
  }
}

fn clock_facts(late: Str, file: CaseFile, claimed: Reading) -> Text {
  then = "{late} had used {claimed.used} of {wording.days(claimed.allowed)} by move {claimed.move}."
  if file.status is :open and file.clock_now is some(clock) and clock != claimed {
    return "{then} By the dates as they are now, that's {clock.used}."
  }

  then
}

view Exchange(game: Summary, file: CaseFile, words: Words) {
  <Quote speaker={summaries.name(game, file.raised_by)} text={words.statement}/>
  <Quote speaker={summaries.name(game, file.raised_by.other())} text={words.answer}/>
  if file.status is :ruled(ruling) {
    <Quote speaker="The director, on {locale.date(ruling.made_on)}" text={words.reasons}/>
  }
}

pub view Quote(speaker: Str, text: Text?) {
  said = text else return

  <blockquote><cite>{speaker}</cite><p>{said}</p></blockquote>
}

view AnswerForm(file: CaseFile) {
  <form on.submit={await Server.cases.answer(file.game_id, file.number, form)}>
    <label>"Your side of it" <textarea name="reply" required></textarea></label>
    <button>"Send your answer"</button>
  </form>
}

view Withdrawal(file: CaseFile) {
  <div class="row">
    <button on.click={await Server.cases.withdraw(file.game_id, file.number)}>"Withdraw it"</button>
    if file.matter is :date(question) and question.logged is not none {
      <small class="muted">"You can't question this date again unless it's changed."</small>
    }
  </div>
}
