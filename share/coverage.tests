import ./choice { Kind, Label }
import ./rule { Rule, Wording }

pub const gold = 1
pub const media = 2
pub const car = 3
pub const bus = 4
pub const game = 5
pub const north = 6
pub const depot = 7

// Gold cars go North and Media buses to the Depot. Gold buses get both, and Media cars neither.
pub fn small_book() -> Book {
  kinds: List<Kind> = [:pass, :pass, :vehicle, :vehicle, :event, :lot, :lot]
  Book {
    choices: List.filled_by(kinds.size, at => Choice {
      id: at + 1,
      kind: kinds[at],
      label: Label { name: "Name" },
    }),
    rules: [
      Rule { number: 1, wording: Wording { pass: gold, lot: north } },
      Rule { number: 2, wording: Wording { vehicle: bus, lot: depot } },
    ],
  }
}

test "the problems are the gaps and the conflicts" {
  expect problems(Book { choices: [], rules: [] }) == []
  expect problems(small_book()) == [
    Problem { situation: Situation { pass: gold, vehicle: bus, event: game }, verdict: :conflict },
    Problem { situation: Situation { pass: media, vehicle: car, event: game }, verdict: :gap },
  ]
}

test "a rule reaches only the situations that it wins or ties" {
  var book = small_book()
  book.rules.push(Rule { number: 3, wording: Wording { pass: media, event: game, lot: north } })
  book.rules.push(Rule { number: 4, wording: Wording { lot: north } })
  reaches = reach_by_number(book)
  expect reaches.get(1) == Reach { answers: 1, conflicts: 1 }
  expect reaches.get(2) == Reach { answers: 0, conflicts: 1 }
  expect reaches.get(3) == Reach { answers: 2, conflicts: 0 }
  expect reaches.get(4) is none
}
