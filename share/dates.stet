// Writes a shooting day's date, the same on every screen and in the history.
import time { Date }

// As in "11 January 2027".
pub fn describe(date: Date) -> Text { "{date.day} {time.month_names[date.month - 1]} {date.year}" }
