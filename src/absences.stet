// Remembers when each place was last seen without each label that has reached it.
import ./observations { Client, Place }

// Microseconds since the watch began, which are negative before that.
pub type Time = Int where it < Int.max_value()

pub type Absences { last_without: Map<Place, Map<Client, Time>> = Map() }

pub fn Absences.new() -> Absences { Absences {} }

// Whether the place has the label, and wasn't seen without it at this time or later.
pub spec fn Absences.may_have_had(self, place: Place, client: Client, by: Int) -> Bool {
  @last_without.get(place) is some(labels) and labels.get(client) is some(time) and time < by
}

pub spec fn Absences.has(self, place: Place, client: Client) -> Bool {
  @may_have_had(place, client, Int.max_value())
}

pub fn Absences.labels_at(self, place: Place) -> Map<Client, Time> {
  @last_without.get(place) else Map()
}

pub fn Absences.labels_among(self, places: [Place]) -> List<(Place, Client, Time)> {
  var labels = List<(Place, Client, Time)>()
  for place in places {
    present = @last_without.get(place) else continue
    for client, time in present { labels.push((place, client, time)) }
  }

  labels
}

// Notes that a label may have reached a place at any time after this one. Returns true if that's
// earlier than any other route could have brought it.
pub fn Absences.reach(edit self, place: Place, client: Str, time: Time) -> ignorable Bool {
  claim every other: Place, label: Text, by: Int {
    @may_have_had(other, label, by)
      == ((old self).may_have_had(other, label, by)
        or (other == place and label == client and time < by))
  }

  claim result or identical(self, old self)

  if @last_without.get(place) is some(labels)
      and labels.get(client) is some(known)
      and known <= time {
    return false
  }

  @last_without.get_or_insert(place, Map()).put(client, time)
  true
}
