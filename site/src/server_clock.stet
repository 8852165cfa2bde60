// What time it is on the server, even for a page that has lost it.
import notices
import tab

// The server's time to the minute, and what this device's clock showed when that arrived.
data Reading { minute: Moment, heard_at: Moment }

var latest: Reading? = none

// The device's clock is only believed if it agreed. Otherwise it just measures the time since.
fn Reading.server_time(self, device_time: Moment) -> Moment {
  if @heard_at.round_down(1m) == @minute {
    device_time
  } else {
    @minute + (device_time - @heard_at)
  }
}

// Stet's notice of an outage can be dismissed, so a minute that doesn't arrive counts too.
// A hidden tab may only ask once a minute.
fn Reading.is_old(self, device_time: Moment, is_visible: Bool) -> Bool {
  device_time - @heard_at > if is_visible { 70s } else { 130s }
}

// `minute` is the time in a screen's data. `now` is just that, for as long as the server answers.
pub helper server_clock(minute: Moment) {
  var first_minute = minute
  var device_time = Clock.now()
  live is_out_of_date = notices.all.any(it => it.kind is :out_of_date | :saved_but_out_of_date)

  pub live now = match @latest {
    some(reading) if @is_out_of_date or reading.is_old(@device_time, tab.visible) =>
      max(minute, reading.server_time(@device_time))
    else => minute
  }

  task keep_time {
    restart on minute

    // After Back, a screen starts with its old data, which is no news of the time.
    is_replay = minute == @first_minute and @latest is some(reading) and minute <= reading.minute
    if not is_replay { @latest = Reading { minute, heard_at: Clock.now() } }
    loop {
      @device_time = Clock.now()
      await sleep(1s)
    }
  }
}

const noon = Moment.epoch() + 12h

expect Reading { minute: noon, heard_at: noon + 40s }.server_time(noon + 5m) == noon + 5m
expect Reading { minute: noon, heard_at: noon + 3h }.server_time(noon + 3h + 5m) == noon + 5m
expect Reading { minute: noon, heard_at: noon - 3h }.server_time(noon - 3h + 5m) == noon + 5m
