const car = 1
const bus = 2
const lot_a = 3
const garage = 4
const overflow = 5
const oversize = 6

fn marked(plan: Plan, until: Moment = Moment.epoch()) -> Mark { Mark { plan, until } }

const to_garage = Replacement { lot: garage, note: "Level 2" }
const to_oversize = Replacement { lot: oversize }

fn lot_a_full() -> Marks {
  Map.of_pairs([
    (lot_a, marked(Plan { usual: to_garage, own: Map.of_pairs([(bus, to_oversize)]) })),
  ])
}

test "a vehicle's own replacement takes the place of the usual one, and of its note" {
  expect detour(lot_a_full(), :go(lot_a), car) == Detour { full: [lot_a], last: to_garage }
  expect detour(lot_a_full(), :go(lot_a), bus) == Detour { full: [lot_a], last: to_oversize }
}

test "an open lot, a conflict and a gap stay as they are" {
  verdict: Verdict = each(:go(garage), :conflict, :gap)
  expect detour(lot_a_full(), verdict, car) is none
}

test "a replacement that's full passes the driver on, to a lot or to nowhere" {
  (onward, nowhere) = (Replacement { lot: overflow }, Replacement { note: "Try Main Street" })
  var marks = lot_a_full()
  marks[garage] = marked(Plan { usual: onward })
  expect detour(marks, :go(lot_a), car) == Detour { full: [lot_a, garage], last: onward }

  marks[overflow] = marked(Plan { usual: nowhere })
  expect detour(marks, :go(lot_a), car) == Detour { full: [lot_a, garage, overflow], last: nowhere }
  expect detour(marks, :go(garage), bus) == Detour { full: [garage, overflow], last: nowhere }
  expect detour(marks, :go(lot_a), bus) == Detour { full: [lot_a], last: to_oversize }
}

test "each mark ends at its own time" {
  (early, late) = (Moment.epoch() + 1h, Moment.epoch() + 2h)
  marks = Map.of_pairs([(lot_a, marked(Plan {}, late)), (garage, marked(Plan {}, early))])
  expect still_on(marks, early - 1ms) == marks
  expect still_on(marks, early).keys() == [lot_a]
  expect still_on(marks, late).is_empty()
}

test "a circle is found whatever its length, and across vehicles" {
  var marks = lot_a_full()
  marks[garage] = marked(Plan { usual: Replacement { lot: overflow } })
  marks[overflow] = marked(Plan { usual: to_oversize })
  expect circling_lots(marks) == [] and circling_lots(Map()) == []

  marks[overflow].plan.own[bus] = Replacement { lot: lot_a }
  marks[oversize] = marked(Plan {})
  expect circling_lots(marks).sorted() == [lot_a, garage, overflow]

  marks[garage] = marked(Plan { usual: Replacement { lot: lot_a } })
  _ = marks.swap_remove(overflow)
  expect circling_lots(marks).sorted() == [lot_a, garage]
}
