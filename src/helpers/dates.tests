// The days of a scene, and waiting for one.
import time { Date }
import server/scenarios { wait }

// A scene starts on Monday, March 1, just after 09:00 UTC.
pub fn march(day: Int) -> Date { Date.of(2027, 3, day) else panic("March has no such day") }

pub fn wait_until(day: Date, hour: Int, minute: Int) {
  moment =
    time.parse("{day}T{hour.zero_pad(2)}:{minute.zero_pad(2)}:00Z") else panic("that's a time")
  wait(moment - Clock.now())
}
