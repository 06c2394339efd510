// The portfolio that's saved in this browser, and what follows from it today.
import locale
import storage
import extra/undo
import widgets/toasts
import ./rules/account
import ./rules/calendar { Day }
import ./rules/changes { Change }
import ./rules/examples
import ./rules/portfolio { Portfolio }

// The portfolio at one point in the history, and the words for the change that led to it.
data Version { portfolio: Portfolio, last_change: Text }

pub var today = local_day()
var history = undo.History<Version>.new(max_steps: 100)
var last_change = ""

live saved =
  storage.slot("portfolio", examples.three_flats(@today), on.outside_change: @history.clear())

pub live portfolio = @saved.value
pub live is_unreadable = @saved.is_unreadable
pub live accounts = account.all_in(@portfolio, @today)
pub live can_undo = @history.can_undo()
pub live can_redo = @history.can_redo()

pub fn make(change: Change) {
  before = Version { portfolio: @portfolio, last_change: @last_change }
  @saved.change(it => changes.apply(edit it, change))
  if @portfolio == before.portfolio { return }
  @history.record(before)
  @last_change = changes.describe(change)
}

pub fn undo_change() {
  var version = Version { portfolio: @portfolio, last_change: @last_change }
  if not @history.undo(edit version) { return }
  toasts.show("Undid {@last_change}.")
  restore(version)
}

pub fn redo_change() {
  var version = Version { portfolio: @portfolio, last_change: @last_change }
  if not @history.redo(edit version) { return }
  restore(version)
  toasts.show("Redid {@last_change}.")
}

fn restore(version: Version) {
  @saved.set(version.portfolio)
  @last_change = version.last_change
}

// Ids are random, so that two tabs or an old backup can't hand out the same one.
pub fn new_id() -> Int { Random.below(1 << 50) }

fn local_day() -> Day {
  locale.local_date(Clock.now()) else panic("the clock has no date")
}

// A tab that's left open overnight mustn't date a notice yesterday.
task follow_the_date {
  loop {
    await sleep(1m)
    @today = local_day()
  }
}
