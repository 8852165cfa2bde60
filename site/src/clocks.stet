// How the page writes times.
import locale
import messages
import time
import ../../share/coverage { Span }

// The time zone that a screen shows its times in. An empty name means the reader's own.
// `now` is the server's time, which says what year it is.
pub data Clocks { zone: Text = "", now: Moment }

pub fn Clocks.time(self, at: Moment) -> Text { locale.moment_time(at, zone: @zone) }

pub fn Clocks.day(self, at: Moment) -> Text {
  style = @style_for(@date_of(at))
  "{locale.moment_date(at, :short_weekday, @zone)}, {locale.moment_date(at, style, @zone)}"
}

// A date outside the current year shows its year.
pub fn Clocks.style_for(self, date: time.Date) -> messages.DateStyle {
  if date.year == @date_of(@now).year { :month_and_day } else { :medium }
}

pub fn Clocks.day_and_time(self, at: Moment) -> Text { "{@day(at)}, {@time(at)}" }

// Leaves out the day if it's the same as `known`'s.
pub fn Clocks.time_near(self, at: Moment, known: Moment) -> Text {
  if @day(at) == @day(known) { @time(at) } else { @day_and_time(at) }
}

pub fn Clocks.hours(self, span: Span) -> Text {
  "{@day_and_time(span.start)} to {@time_near(span.end, span.start)}"
}

pub fn Clocks.date_of(self, at: Moment) -> time.Date { time.date(@as_if_utc(at)) }

// The moment at which UTC shows the same day and time. For a zone that the browser doesn't know,
// `locale` writes times in UTC and says so, and this matches that.
pub fn zone_as_if_utc(at: Moment, zone: Str = "") -> Moment {
  at + (locale.utc_offset(at, zone) else 0s)
}

pub fn Clocks.as_if_utc(self, at: Moment) -> Moment { zone_as_if_utc(at, @zone) }

pub fn own_zone() -> Text { locale.zone_name() else "UTC" }

// America/La_Paz gives La Paz.
pub fn city_of(zone: Str) -> Text { (zone.cut_last('/').1 else zone).replace("_", " ") }

// This rounds up, so that a gap is never understated.
pub fn length_text(length: Duration) -> Text {
  minutes = length.round_up(1m) / 1m
  var parts = List<Text>()
  if minutes >= 1440 { parts.push((minutes / 1440).with_noun("day", "days")) }
  if minutes % 1440 >= 60 { parts.push("{minutes % 1440 / 60} h") }
  if minutes % 60 > 0 or parts.is_empty() { parts.push("{minutes % 60} min") }
  parts.join(" ")
}

expect length_text(1s) == "1 min" and length_text(59m + 1s) == "1 h"
expect length_text(24h) == "1 day" and length_text(51h + 5m) == "2 days 3 h 5 min"
expect city_of("America/Argentina/Buenos_Aires") == "Buenos Aires" and city_of("UTC") == "UTC"
