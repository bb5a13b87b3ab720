// Says in which client's folder something has been, and since when.
import ./stamps
import ./trees { Source }

// The time from one reading of the folders' changes to the next. Within it, no order is known.
pub data Period {
  number: Size,
  earliest_stamp: Moment,  // a file that isn't stamped later counts as unchanged since it began
}

// This allows for no lag, or what was made just before the command would pass for having changed
// since. That's why rule 6 leaves out the command's first tick.
pub fn Period.first(began: Moment) -> Period { Period { number: 1, earliest_stamp: began } }

pub fn Period.next(self, began: Moment) -> Period {
  Period { number: @number + 1, earliest_stamp: stamps.earliest(began) }
}

pub type Origin =
  | listed        // the first listing found it there
  | came(Period)  // inotify reported it

pub data Visit { source: Source, origin: Origin }

pub fn listed(visits: [Visit]) -> List<Visit> { visits.filter(visit => visit.origin is :listed) }
