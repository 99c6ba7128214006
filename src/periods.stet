// Stretches of time, and which of them overlap.

// Both ends are included.
pub data Period { first: Moment, last: Moment } where first <= last

pub fn Period.has(self, moment: Moment) -> Bool { @first <= moment <= @last }

pub fn Period.overlaps(self, other: Period) -> Bool {
  @first <= other.last and other.first <= @last
}
