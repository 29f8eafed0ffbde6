// The figures by which a plan is compared with the usual one.
import ./trial { Outcome }

pub table Figure | label: Str                        | places: Int | unit: Str | more_is_better: Bool {
  unread         | "Unread on the way to a loan"     | 1           | " days"   | false
  idle           | "Unread in all, open shelves too" | 1           | "%"       | false
  wait           | "From request to loan"            | 1           | " days"   | false
  unserved       | "Readers who miss out"            | 1           | "%"       | false
  sets           | "Club sets complete"              | 0           | ""        | true
  rides          | "Van rides for each loan"         | 2           | ""        | false
  runs           | "Van runs a week"                 | 0           | ""        | false
  borrowed       | "Copies borrowed"                 | 0           | ""        | false
}

pub type Verdict = better | same | worse

// The figure in units of its last decimal place. Changes are worked out from these, so that they
// agree with the rounded numbers on the page.
fn Figure.units(self, outcome: Outcome) -> Int {
  tally = outcome.tally
  exact = match self {
    :unread => tally.unread_days()
    :idle => 100.0 * (1.0 - tally.share(:being_read))
    :wait => tally.days_waited()
    :unserved => tally.percent_unserved()
    :sets => F64(tally.sets_complete)
    :rides => tally.rides_per_loan()
    :runs => F64(outcome.plan.schedule.runs_a_week())
    :borrowed => F64(tally.copies_borrowed)
  }

  (exact * @scale()).round().to_int() else panic("every figure is a small number")
}

fn Figure.scale(self) -> F64 { F64(Int(10).pow(@places)) }

fn Figure.written(self, units: Int) -> Text { (F64(units) / @scale()).to_fixed(@places) }

pub fn Figure.number(self, outcome: Outcome) -> Text { @written(@units(outcome)) }

pub fn Figure.text(self, outcome: Outcome) -> Text {
  number = @number(outcome)
  if self == :sets { "{number} of {outcome.tally.sets_met}" } else { "{number}{@unit}" }
}

// Such as "−0.4".
pub fn Figure.change(self, from: Outcome, to: Outcome) -> Text {
  change = @units(to) - @units(from)
  if change == 0 { return "same" }
  "{if change < 0 { "−" } else { "+" }}{@written(change.abs())}"
}

pub fn Figure.verdict(self, from: Outcome, to: Outcome) -> Verdict {
  change = @units(to) - @units(from)
  if change == 0 { :same } else if (change > 0) == @more_is_better { :better } else { :worse }
}
