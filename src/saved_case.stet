// A case is something that a player has put before the director: a question about a date, or a
// claim of a win on time.
import time { Date }
import ../share/reading { Reading }
import ../share/sides { Side }

pub type Remark = Text
  where not it.is_blank() and it.char_count() <= 1_000, "Explain it, in up to 1,000 characters."

// `logged` is the date as it was when it was questioned, or none for an arrival that was missing.
pub data Question { slot: Size, logged: Date? }

// A claim on time keeps the late player's clock as it stood when the claim was made.
pub type Matter = date(Question) | time(Reading)

pub type Verdict = upheld | dismissed

// A ruling on a question settles its `date` for good. That's none if the letter is still in the
// mail.
pub data Ruling { verdict: Verdict, date: Date?, director_id: Text, made_on: Date }

pub type Status = open | withdrawn | ruled(Ruling)

// What was written by the player who raised a case, by their opponent, and by the director.
pub data Words { statement: Remark?, answer: Remark? = none, reasons: Remark? = none }

pub data Case {
  matter: Matter,
  raised_by: Side,
  raised_on: Date,
  words: Words,
  status: Status = :open,
}

pub fn Case.questions(self, slot: Int) -> Bool {
  @matter is :date(question) and question.slot == slot
}

pub fn Case.settles(self, slot: Int) -> Bool {
  @questions(slot) and @status is :ruled(ruling) and ruling.date is not none
}

pub fn Case.with_ruling(self, ruling: Ruling, reasons: Remark) -> Case {
  Case { ..self, status: :ruled(ruling), words: Words { ..@words, reasons } }
}
