// Says in which client's folder something has been, and since when.
import ./observations { Client }
import ./probe { File }
import ./stamps
import ./trees { Source }

// The time from one reading of the folders' changes to the next. Within it, no order is known.
pub data Period {
  number: Size,
  earliest_stamp: Moment,  // a file that isn't stamped later counts as unchanged since it began
}

// This allows for no lag, or what was made just before the command would pass for having changed
// since. That's why rule 6 leaves out the command's first tick.
pub fn Period.first(began: Moment) -> Period { Period { number: 1, earliest_stamp: began } }

pub fn Period.next(self, began: Moment) -> Period {
  Period { number: @number + 1, earliest_stamp: stamps.earliest(began) }
}

pub type Origin =
  | listed        // the first listing found it there
  | came(Period)  // inotify reported it

pub data Visit { source: Source, origin: Origin }

pub fn listed(visits: [Visit]) -> List<Visit> { visits.filter(visit => visit.origin is :listed) }

// A file in a client's folder, with each client whose folder it was found in or came through.
pub data Arrival { file: File, clients: List<Client> }

pub fn Arrival.new(take file: File, visits: [Visit]) -> Arrival {
  Arrival { file, clients: visits.map(visit => visit.source.root.client) }
}

// The files that one poll of the clients' folders identified.
pub data Finds {
  originals: List<Arrival> = [],  // those that were surely there when the watch began
  arrived: List<Arrival> = [],
}
