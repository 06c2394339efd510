import ../helpers { april_lease, day, februaries, month }
import ./clause { Clause }
import ./units { Figure }

const capped = Clause { floor: 0, cap: 5, precision: :two_places }
const carrying = Clause { ..capped, carries_excess: true }
const on_time: [Str; 3] = ["2021-03-01", "2022-03-01", "2023-03-01"]

fn Schedule.summary(self) -> List<Text> {
  @steps.map(step => "{@terms.rent_day(step.from)} {step.rent}")
}

test "a capped excess is used up over the following years" {
  figures = februaries([100, 110, 112.2, 112.2])
  expect Schedule(april_lease(carrying, on_time), figures).summary()
    == ["2021-04-01 1050.00", "2022-04-01 1102.50", "2023-04-01 1124.55"]
  expect Schedule(april_lease(capped, on_time), figures).summary()
    == ["2021-04-01 1050.00", "2022-04-01 1071.00", "2023-04-01 1071.00"]
}

test "late notice puts a rise off, and doesn't backdate it" {
  schedule = Schedule(april_lease(capped, ["2021-06-15"]), februaries([100, 103]))
  expect schedule.summary() == ["2021-08-01 1030.00"]
  expect schedule.rent_on(15) == 1000 and schedule.rent_on(16) == 1030
}

test "after a missed review, the next covers both years' index under one cap" {
  schedule = Schedule(april_lease(carrying, ["", "2022-03-01"]), februaries([100, 104, 108]))
  expect schedule.reviews[0].outcome is :worked(_, :needs_notice)
  expect schedule.reviews[1].base_month == month("2020-02")
  expect schedule.reviews[1].sum()?.carried_forward == 3
  expect schedule.summary() == ["2022-04-01 1050.00"]
}

test "a rise lapses if its notice runs into the next review" {
  figures = februaries([100, 104, 108])
  expect Schedule(april_lease(capped, ["2022-02-01", ""]), figures).summary()
    == ["2022-03-01 1040.00"]
  late = Schedule(april_lease(capped, ["2022-02-02", ""]), figures)
  expect late.reviews[0].outcome is :worked(_, :too_late) and late.steps.is_empty()
}

test "a rise lapses if the tenancy ends first" {
  terms = april_lease(capped, ["2021-06-15"])
  figures = februaries([100, 103])
  expect Schedule(Terms { ..terms, last_day: day("2021-07-31") }, figures).steps.is_empty()
  expect Schedule(Terms { ..terms, last_day: day("2021-08-01") }, figures).steps.size == 1
}

test "a fall starts at its review, with or without notice" {
  terms = april_lease(Clause {}, [each("", "2021-09-01")])
  expect Schedule(terms, februaries([100, 98])).summary() == ["2021-04-01 980.00"]
}

test "a missing figure stops its review, though the months on both sides are known" {
  var figures = februaries([100, 103, none, 109])
  figures[month("2022-01")] = 105
  figures[month("2022-03")] = 105
  schedule = Schedule(april_lease(capped, on_time), figures)
  expect schedule.reviews[1].outcome == :missing([month("2022-02")])
  expect schedule.reviews[2].outcome == :waiting
  expect schedule.summary() == ["2021-04-01 1030.00"]
}

test "a minimum rise isn't applied in place of a missing figure" {
  schedule = Schedule(april_lease(Clause { floor: 3, cap: 3 }, on_time), februaries([]))
  expect schedule.reviews[0].outcome == :missing([month("2020-02"), month("2021-02")])
  expect schedule.steps.is_empty()
}

test "an absurd figure stops its review" {
  schedule = Schedule(april_lease(Clause {}, on_time), februaries([1, 100_000, 100_000]))
  expect schedule.reviews.map(it => it.outcome) == [:out_of_range, :waiting, :waiting]
}

fn counting(clause: Clause, notices: [Str]) -> Terms {
  Terms { ..april_lease(clause, notices), missed_reviews: :count }
}

fn Schedule.new_rents(self) -> List<Text> { @reviews.filter_map(it => "{(try it.sum()).new_rent}") }

test "where missed reviews count, one notice brings in a capped rise for each" {
  schedule =
    Schedule(counting(carrying, ["", "", "2023-03-01"]), februaries([100, 110, 114.4, 117.832]))
  expect schedule.new_rents() == ["1050.00", "1102.50", "1157.62"]
  expect schedule.reviews.map(it => it.base_month) == ["2020-02", "2021-02", "2022-02"].map(month)
  expect schedule.reviews[2].sum()?.carried_forward == 2
  expect schedule.summary() == ["2023-04-01 1157.62"]
}

test "a new rent needs notice if it's above the rent due, whichever way the index went" {
  (level, expected) = each(
    (Figure(107.8), "2022-08-01 1029.00"),
    (Figure(104.77), "2022-08-01 1000.08"),
    (Figure(104.762), "2022-04-01 1000.00"),
    (Figure(102.41), "2022-04-01 977.55"),
  )
  terms = counting(Clause { cap: 5 }, ["", "2022-06-15"])
  expect Schedule(terms, februaries([100, 110, level])).summary() == [expected]
}

test "a notice holds a rise as far down as the rent due, and the next review starts from there" {
  (named, expected) = each(
    (Rent(1030), "2022-08-01 1030.00, 2023-04-01 1060.90"),
    (Rent(900), "2022-04-01 1000.00, 2023-04-01 1030.00"),
  )
  var terms = counting(capped, ["", "2022-06-15", "2023-03-01"])
  terms.reviews[1].noticed_rent = named
  expect Schedule(terms, februaries([100, 110, 114.4, 117.832])).summary().join(", ") == expected
}

test "where missed reviews count, a notice that came too late holds nothing" {
  var terms = counting(capped, ["", "2023-02-02", "2023-03-01"])
  terms.reviews[1].noticed_rent = each(Rent(1030), Rent(900))
  schedule = Schedule(terms, februaries([100, 110, 114.4, 117.832]))
  expect schedule.new_rents() == ["1050.00", "1092.00", "1124.76"]
  expect schedule.summary() == ["2023-04-01 1124.76"]
}

test "a missed review's missing figure stops the later ones" {
  schedule = Schedule(counting(capped, ["", "", "2023-03-01"]), februaries([100, 110, none, 117]))
  expect schedule.reviews[1..].map(it => it.outcome) == [:missing([month("2022-02")]), :waiting]
  expect schedule.steps.is_empty()
}
