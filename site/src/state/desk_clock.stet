// The desk's hour. It follows the device's clock forward but never back, and she can let it run
// ahead.
import ../rules/calendar
import ../rules/terms { Hour }
import ./store

// The device's hour, when the page last looked.
internal var real_hour: Hour = store.opened_at

pub live hours_early = store.desk.record.now - @real_hour

// A sleeping computer doesn't count its sleep, so this looks often and doesn't wait for the hour.
task follow_the_clock {
  loop {
    catch_up()
    await sleep(10s)
  }
}

pub fn catch_up() {
  hour: Hour = calendar.hour_of(Clock.now())
  if hour > store.desk.record.now { store.change_hour(saved => saved.advance(hour)) }
  @real_hour = hour
}

pub fn skip_ahead(hours: Int) {
  store.change_hour(saved => saved.advance(saved.record.now + hours))
}
