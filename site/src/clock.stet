// The time now, and how times are shown.
import locale
import ./caches { Instant, forever }

pub fn instant_of(moment: Moment) -> Instant { moment.seconds().clamp(0, forever) }
pub fn moment_of(at: Instant) -> Moment { Moment.from_seconds(at) }

pub var now = instant_of(Clock.now())

// Every wait ends on a whole minute, so that's as often as the page has to look.
task keep_time {
  loop {
    await sleep(Duration.from_ms(60_000 - Clock.now().ms() % 60_000))
    _ = read()
  }
}

// The time to the second, for a handler that acts on it.
pub fn read() -> Instant {
  @now = instant_of(Clock.now())
  @now
}

// When the clocks go back, up to two hours happen twice. So near a change, a time names its zone.
pub fn time(at: Instant) -> Text {
  moment = moment_of(at)
  is_near_change = locale.utc_offset(moment - 2h) != locale.utc_offset(moment + 2h)
  locale.moment_time(moment, style: if is_near_change { :long } else { :short })
}

pub fn weekday(at: Instant) -> Text { locale.moment_date(moment_of(at), style: :short_weekday) }
pub fn day(at: Instant) -> Text { "{weekday(at)}, {locale.moment_date(moment_of(at))}" }

pub fn day_and_time(at: Instant) -> Text { "{day(at)} at {time(at)}" }

pub fn zone() -> Text { locale.zone_name() else "this device's time zone" }

// A length of time for where there's little room, as in "2h 5m".
pub fn length(seconds: Int) -> Text { locale.duration(1s * seconds) }
