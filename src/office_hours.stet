// Works out deadlines, and words them.
import tzdata
import zone { Zone }

const opens = 9h
const closes = 17h

// A deadline as a screen shows it. `words` has its day, time and zone.
pub data Deadline { at: Moment, words: Text }

pub fn zone_named(name: Str) -> Zone {
  tzdata.load(name) else panic("only a known time zone is saved")
}

// Returns the earliest moment when a team's office hours are used up, counting from `start`.
pub fn deadline(zone_name: Str, start: Moment, is_urgent: Bool) -> Moment {
  office = zone_named(zone_name)
  var at = start, left = if is_urgent { 4h } else { 16h }
  loop {
    (span, is_open) = next_stretch(office, at)
    if is_open and left <= span { return at + left }
    if is_open { left -= span }
    at += span
  }
}

// Returns how long it is until the office's clock shows 09:00, 17:00 or midnight, or is changed,
// and whether the office is open until then.
fn next_stretch(office: Zone, at: Moment) -> (Duration, Bool) {
  wall = office.to_local(at)
  shown = Duration.from_ms(wall.time.ms_since_midnight())
  end = if shown < opens { opens } else if shown < closes { closes } else { 24h }
  var span = end - shown
  if office.next_change(at) is some(change) { span = min(span, change - at) }
  (span, wall.date.weekday() <= 5 and opens <= shown < closes)
}

pub fn in_words(office: Zone, at: Moment) -> Deadline {
  name = office.name() else panic("tzdata names its zones")
  Deadline { at, words: "{office.format("%a %-d %b %Y, %H:%M", at)} {name}" }
}
