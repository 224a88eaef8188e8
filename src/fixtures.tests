// The headers and dates that many tests write their books with.
import time { Date }

pub const agents_header = "agent,name,district,van\n"
pub const deliveries_header = "date,agent,delivered,returned,arrived\n"
pub const limits_header = "agent,from,to,minimum,maximum\n"

// A date such as "2027-01-31", or the one that's some days after it.
pub fn date_of(text: Str, days_later: Int = 0) -> Date {
  Date.parse(text)?.plus_days(days_later) else panic("it's a date")
}
