// The desk as the page holds it. It's saved in the browser, and only these functions change it.
import storage
import ./rules/example
import ./rules/terms { Hour }
import ./rules/weather { Hazard }
import ./words/clock

var device_hour = clock.hour_of(Clock.now())

live store = storage.slot("desk", example.desk(@device_hour))

pub live desk = @store.value
pub live now = @desk.record.now
pub live drafted = @desk.drafted()

pub var hazard = Hazard.wind

pub fn show_hazard(shown: Hazard) { @hazard = shown }

// A sleeping computer doesn't count its sleep, so this looks often and doesn't wait for the hour.
task follow_the_clock {
  loop {
    catch_up()
    await sleep(10s)
  }
}

// On a first visit this also saves the example, which fixes its hours.
fn catch_up() {
  hour: Hour = clock.hour_of(Clock.now())
  if @store.found is none or hour > @now { @store.change(saved => saved.advance(hour)) }
  @device_hour = hour
}
