const gold = 1
const car = 2
const game = 3
const north = 10
const south = 11
const arriving = Situation { pass: gold, vehicle: car, event: game }

fn numbered(wordings: [Wording]) -> List<Rule> {
  List.filled_by(wordings.size, at => Rule { number: at + 1, wording: wordings[at] })
}

// The verdict, and the numbers of the rules that give it.
fn decided(wordings: [Wording]) -> (Verdict, List<Int>) {
  found = answer(numbered(wordings), arriving)
  (found.verdict, found.deciding.map(rule => rule.number))
}

test "with no matching rule there's no answer" {
  expect decided([]) == (:gap, [])
  expect decided([Wording { pass: gold, vehicle: car, event: 99, lot: north }]) == (:gap, [])
}

test "a rule may leave everything open" {
  expect decided([Wording { lot: north }]) == (:go(north), [1])
}

test "the rule that names the most conditions wins, and settles a tie below it" {
  wordings = [
    Wording { lot: north },
    Wording { pass: gold, lot: north },
    Wording { vehicle: car, event: game, lot: south },
    Wording { event: game, lot: south },
    Wording { pass: 99, lot: south },
  ]

  expect decided(wordings) == (:go(south), [3])
  expect outranked(numbered(wordings), arriving).map(rule => rule.number) == [2, 4, 1]
}

test "a tie between lots is a conflict, even at two against one with a fallback" {
  expect decided([
    Wording { pass: gold, lot: north },
    Wording { vehicle: car, lot: north },
    Wording { event: game, lot: south },
    Wording { lot: north },
  ]) == (:conflict, [1, 2, 3])
}

test "a tie for the same lot is an answer" {
  wordings = [
    Wording { pass: gold, lot: north, note: "Gate 1" },
    Wording { event: game, lot: north },
  ]
  expect decided(wordings) == (:go(north), [1, 2])
}

// Ids that were drawn at random would seldom match, so a rule is drawn as how each part compares.
type Condition = open | same | different
data Drawn { pass: Condition, vehicle: Condition, event: Condition, is_north: Bool }

fn Condition.about(self, id: Int) -> Int? {
  match self {
    :open => none
    :same => id
    :different => 99
  }
}

fn Drawn.wording(self) -> Wording {
  Wording {
    pass: @pass.about(gold),
    vehicle: @vehicle.about(car),
    event: @event.about(game),
    lot: if @is_north { north } else { south },
  }
}

// Goes down from three conditions to none, as a person with the rules on paper would.
fn by_hand(rules: [Drawn]) -> Verdict {
  for level in reverse 0..=3 {
    found = rules.filter(rule => {
      parts = [rule.pass, rule.vehicle, rule.event]
      not parts.has(:different) and parts.count(part => part == :same) == level
    })

    match (found.any(rule => rule.is_north), found.any(rule => not rule.is_north)) {
      (true, true) => return :conflict
      (true, false) => return :go(north)
      (false, true) => return :go(south)
      (false, false) => continue
    }
  }

  :gap
}

test "the verdict is what a person would work out, in any order" (rules: List<Drawn>) {
  wordings = rules.map(rule => rule.wording())
  expect decided(wordings).0 == by_hand(rules)
  expect decided(wordings.reversed()).0 == by_hand(rules)
}
