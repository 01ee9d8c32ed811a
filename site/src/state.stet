// The desk as this browser has saved it. Other files can read it, and change it only through here.
import locale
import storage
import time { Date }
import ./rules/queue
import ./sample/sample

const check_date_every = 1m

pub var today = local_date()
var first_desk = sample.desk(local_date())

live store = storage.slot("desk", @first_desk)

pub live desk = @store.value
pub live cases = queue.cases(@desk)

fn local_date() -> Date { locale.local_date(Clock.now()) else time.date(Clock.now()) }

// A desk's page is left open overnight.
task follow_the_date {
  loop {
    await sleep(check_date_every)
    @today = local_date()
  }
}
