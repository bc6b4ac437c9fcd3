// What a host says about a contest. A form shows the message that follows each `where`.
import ./machine { Machine }
import ./target { Target }

pub type Title = Text
  where not it.is_blank() and it.char_count() <= 60, "Enter a title of up to 60 characters."

pub type Remarks = Text where it.char_count() <= 1_000, "Keep this to 1,000 characters."

// Scores are in millimeters, to a hundredth.
pub type Score = Decimal(2)

pub type BarPrice = Score where 0 <= it <= 10, "Enter a price from 0 to 10."

// What entries are judged by. Their scores depend on it, so it never changes.
pub data Challenge { target: Target, bar_price: BarPrice, pen_may_lift: Bool = false }

pub fn Challenge.allows(self, machine: Machine) -> Bool { @pen_may_lift or machine.stroke is none }

// What a host may edit. A contest with no deadline is open until they close it.
pub data Notice { title: Title, brief: Remarks = "", deadline: Moment? = none }

pub fn Notice.is_overdue(self, now: Moment) -> Bool {
  @deadline is some(deadline) and deadline <= now
}
