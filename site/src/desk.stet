// The page's state: the saved register, and today's date.
import locale
import storage
import time { Date }
import ./sample/sample

pub var today = local_today()

// Nothing is saved until the first change, so an untouched sample keeps up with the calendar.
live saved = storage.slot("register", sample.alder_mills(@today), area: :unsent)

pub live register = @saved.value

fn local_today() -> Date { locale.local_date(Clock.now()) else time.date(Clock.now()) }

// A page that's left open overnight mustn't go on counting from yesterday.
task follow_the_date {
  loop {
    await sleep(1m)
    @today = local_today()
  }
}
