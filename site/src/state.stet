// The portfolio that's saved in this browser, and what follows from it today.
import locale
import storage
import ./rules/account
import ./rules/calendar { Day }
import ./rules/examples

pub var today = local_day()

live saved = storage.slot("portfolio", examples.three_flats(@today))

pub live portfolio = @saved.value
pub live accounts = account.all_in(@portfolio, @today)

fn local_day() -> Day {
  locale.local_date(Clock.now()) else panic("the clock has no date")
}

// A tab that's left open overnight mustn't date a notice yesterday.
task follow_the_date {
  loop {
    await sleep(1m)
    @today = local_day()
  }
}
