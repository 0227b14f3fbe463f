// Runs of whole days.
import time

pub type Day = time.DayNumber

// No source can name these two days, so as bounds they mean that no bound is known.
pub const long_ago: Day = -719_528
pub const far_future: Day = 2_932_896

// Both ends are included.
pub data Span { first: Day, last: Day } where first <= last

pub const all_time = Span { first: long_ago, last: far_future }

pub spec fn Span.has(self, day: Int) -> Bool { @first <= day <= @last }

pub fn Span.shared_with(self, other: Span) -> Span? {
  (first, last) = (max(@first, other.first), min(@last, other.last))
  if first <= last { Span { first, last } } else { none }
}
