// Time as the diary counts it: in whole minutes since the start of 1970, in UTC.
import json { Json }
import time
import ./spans { Span }

pub const first_year = 2000
pub const last_year = 2999

// A time as it's sent and received, such as 2027-03-01T09:30:00Z. It may be sent with any offset.
pub type Stamp { pub readonly minute: Int }

pub fn Stamp.new(minute: Int) -> Stamp { Stamp { minute } }

pub Stamp is Shown, FromText {
  misfit = "must be a whole minute from 2000 to 2999, such as 2027-03-01T09:30:00Z"

  fn text(self) -> Text { "{time.Timestamp.of(moment_of(@minute))}" }

  fn read(text: Str) -> Stamp? {
    moment = try time.parse_moment(text)
    minute = minute_of(moment)
    if moment_of(minute) != moment { return none }
    if first_year <= time.date(moment).year <= last_year { Stamp { minute } } else { none }
  }
}

// A span as it's sent.
pub data Interval is Json { from: Stamp, to: Stamp, minutes: Int }

pub fn Interval.new(span: Span) -> Interval {
  Interval { from: Stamp(span.from), to: Stamp(span.to), minutes: span.size() }
}

// The minute that `moment` falls in.
pub fn minute_of(moment: Moment) -> Int { moment.ms().floor_div(60_000) }

// When `minute` starts.
pub fn moment_of(minute: Int) -> Moment { Moment.from_seconds(minute * 60) }
