// The times that a caller may send, and that a reply may show.
import time

const year_10000 = Moment.from_ms(time.max_millis + 1)

// RFC 3339 has no later years, though an offset can carry a time into one.
pub type ApiTime = Moment where it < year_10000, "can't be after the year 9999 in UTC"

// Later times are refused now, but saved data may have them.
pub fn shown(saved: Moment) -> ApiTime {
  if saved < year_10000 { saved } else { year_10000 - 1ms }
}
