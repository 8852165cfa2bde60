fn in_utc(date: Str, of_day: Str, zone_name: Str) -> Text {
  moment =
    moment_at(time.Date.parse(date) else never, time.TimeOfDay.parse(of_day) else never, zone_name)
  zone.format("%F %H:%M", moment)
}

expect in_utc("2027-03-02", "22:00", "America/Lima") == "2027-03-03 03:00"
expect in_utc("2027-03-02", "05:00", "Asia/Kathmandu") == "2027-03-01 23:15"
expect in_utc("2027-03-02", "05:00", "Atlantis") fails e and e.message.contains("time zone")

test "a time that's skipped is refused, and one that's repeated is the earlier" {
  expect in_utc("2027-03-28", "02:30", "Europe/Berlin") fails e and e.message.contains("skip")
  expect in_utc("2027-10-31", "02:30", "Europe/Berlin") == "2027-10-31 00:30"
}
