import ../rules/drawn
import ../rules/model
import ../rules/units { Pounds }
import ./workings

test "the advice on a rise that needs notice has the model's deadlines and cost" (seed: u32) {
  case = drawn.of_each_kind(seed)
  offer = model.outlook(case).offer else return
  (shown, terms, rise) = (case.account(), case.lease.terms, offer.started.proposal)
  review =
    shown.schedule.reviews.first_where(it => it.entry.date == rise.review) else panic("it's listed")
  (serve_by, first) = (show.date(offer.serve_by), show.date(offer.started.on))

  // These are the rent days on which this review's rent could ever have started.
  next = terms.reviews.first_where(it => it.date > rise.review)?.date
  open = model.walk(case).months
    .map(it => it.date)
    .filter(date => date >= rise.review and (next is none or (next is some(end) and date < end)))
  lost = open.count(date => date < offer.started.on)
  cost = workings.for_landlord(shown, review).first_where(it => it.label == "Cost of the delay")
  if lost == 0 {
    expect advice(shown, review)
      == "Serve notice by {serve_by} for the rise to start on time, on {first}."
    expect cost is none
    return
  }

  lapse = if next is none and terms.last_day is none {
    ""
  } else {
    fate = if terms.missed_reviews is :count and next is not none {
      "is rolled forward"
    } else {
      "lapses"
    }

    " It {fate} if there’s no notice by {show.date(model.last_day_to_serve(case, open[open.size - 1]))}."
  }

  expect advice(shown, review)
    == "No notice is recorded, so the rise isn’t payable. Serve it by {serve_by} and the rise "
      + "starts on {first}.{lapse}"
  expect cost?.answer == show.money(Pounds.units(lost * (rise.new_rent - rise.due)))
}
