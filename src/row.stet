// A row of deliveries.csv once it's been read, and the totals that the quick reader is proved to
// keep.
import time { Date }
import ./history { DayKind, Figure, Readers }

pub data Row { agent: Int, date: Date, kind: DayKind, readers: Readers }

// Something to add up over an agent's rows: a figure of its history, or its rows for a day number.
// Each stage of the quick reader has an `answer` to every question, and claims how that changes.
pub type Question = figure(DayKind, Figure) | rows_on(Int)

// What this row adds to the answer for an agent.
pub spec fn Row.answer(self, agent: Int, question: Question) -> Int {
  if agent != @agent { return 0 }
  match question {
    :figure(kind, figure) => if kind == @kind { figure.of_day(@readers) } else { 0 }
    :rows_on(day) => Int(day == @date.day_number())
  }
}
