// Time zones. A traveler gives each deadline by the clocks of the place where she'll be.
import calls
import text_search
import time
import tzdata
import zone { LocalTime }
import server/backend { User }

// No zone's name is near this long, and what's typed is read again for each of them.
const longest_search = 200

export query search(_user: User, typed: Text) -> List<Text> {
  if typed.size > longest_search { return [] }
  var found = tzdata.names()
    .filter(name => is_offered(name) and text_search.contains(name.replace("_", " "), typed.trim()))
  found.truncate(8)
  found
}

// Names such as EST and Etc/GMT+5 don't mean what people expect.
fn is_offered(name: Str) -> Bool {
  name == "UTC" or (name.has('/') and not name.starts_with("Etc/"))
}

// The deadline that a form would save. A browser's own idea of a zone's clocks may differ.
export query find_moment(
  _user: User,
  date: time.Date,
  of_day: time.TimeOfDay,
  zone_name: Text,
) -> Moment {
  moment_at(date, of_day, zone_name)
}

// A time that the clocks show twice is taken as the earlier, so that friends start looking sooner.
pub fn moment_at(date: time.Date, of_day: time.TimeOfDay, zone_name: Str) -> Moment {
  place = tzdata.load(zone_name) else fail calls.invalid("Choose a time zone from the list.")
  match place.to_moment(LocalTime { date, time: of_day }) {
    :unique(moment) | :ambiguous(moment, _) => moment
    :skipped(_, _) => fail calls.invalid("The clocks there skip that time. Choose another.")
  }
}

pub fn local_time(moment: Moment, zone_name: Str) -> LocalTime {
  place = tzdata.load(zone_name) else panic("a zone is checked before it's saved")
  place.to_local(moment)
}
