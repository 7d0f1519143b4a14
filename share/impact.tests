import ./coverage { bus, depot, game, gold, north, small_book }
import ./rule { Wording }

// They're in the order Gold car, Gold bus, Media car, Media bus.
fn effects(asked: Change) -> List<Effect> {
  shifts(small_book(), asked).map(shift => shift.effect())
}

test "a new rule can fill a gap, settle a conflict or open one" {
  expect effects(:add(Wording { lot: depot })) == [:fills_gap]
  expect effects(:add(Wording { pass: gold, vehicle: bus, lot: depot })) == [:settles_conflict]
  expect effects(:add(Wording { event: game, lot: north })) == [:fills_gap, :opens_conflict]
}

test "a changed rule also lets go of what it used to answer" {
  narrowed = Rule { number: 1, wording: Wording { pass: gold, vehicle: bus, lot: north } }
  expect effects(:reword(narrowed)) == [:opens_gap, :settles_conflict]
  moved = Rule { number: 1, wording: Wording { pass: gold, lot: depot } }
  expect effects(:reword(moved)) == [:redirects, :settles_conflict]
}

test "retiring a rule can leave a gap" {
  expect effects(:retire(2)) == [:settles_conflict, :opens_gap]
}

test "a preview of several drafts keeps each new rule, so they can conflict" {
  (to_north, to_depot) = (Wording { lot: north }, Wording { lot: depot })
  moved = Rule { number: 1, wording: Wording { pass: gold, lot: depot } }
  changes: List<Change> = [:add(to_north), :retire(2), :add(to_depot), :reword(moved)]
  previewed = with_changes(small_book(), changes)
  expect coverage.situations(previewed).map(it => answer(previewed.rules, it).verdict)
    == [:go(depot), :go(depot), :conflict, :conflict]
}
