// How the book answers every combination of a pass, a vehicle and an event.
import ./book { Book }
import ./choice { Choice, Kind, has_distinct_ids }
import ./matching { Verdict, answer }
import ./rule { Situation }

// A situation that the rules forget or contradict.
pub data Problem { situation: Situation, verdict: Verdict }

pub fn problems(book: Book) -> List<Problem> {
  // Every combination that doesn't get a lot is there.
  claim every situation in situations(book) {
    verdict = answer(book.rules, situation).verdict
    verdict is :go(_) or result.has(Problem { situation, verdict })
  }

  // There are no false alarms.
  claim every found in result {
    found.verdict == answer(book.rules, found.situation).verdict and found.verdict is not :go(_)
  }

  // Each is a listed combination, and is counted once.
  claim every found in result { is_listed(found.situation, book) }
  claim if has_distinct_ids(book.choices) { result.all_distinct(found => found.situation) }

  situations(book)
    .map(situation => Problem { situation, verdict: answer(book.rules, situation).verdict })
    .filter(found => found.verdict is not :go(_))
}

// They're in the lists' order, by event, then pass, then vehicle.
pub fn situations(book: Book) -> List<Situation> {
  claim every pass in book.choices {
    every vehicle in book.choices {
      every event in book.choices {
        if pass.kind == :pass and vehicle.kind == :vehicle and event.kind == :event {
          result.has(Situation { pass: pass.id, vehicle: vehicle.id, event: event.id })
        }
      }
    }
  }

  // There are no others, and none comes twice, so the grid's counts are right.
  claim every situation in result { is_listed(situation, book) }
  claim if has_distinct_ids(book.choices) { result.all_distinct(situation => situation) }
  claim result.size == size_of(:pass, book) * size_of(:vehicle, book) * size_of(:event, book)

  (passes, vehicles, events) = (book.list(:pass), book.list(:vehicle), book.list(:event))
  prove passes.size == size_of(:pass, book) and vehicles.size == size_of(:vehicle, book)
  prove events.size == size_of(:event, book)
  var found = List<Situation>()
  for done, event in events {
    invariant found.size == size_of(:pass, book) * size_of(:vehicle, book) * done
    invariant every situation in found { is_listed(situation, book) }
    invariant every situation in found {
      any at in 0..done { events[at].id == situation.event }
    }

    invariant if has_distinct_ids(book.choices) { found.all_distinct(situation => situation) }
    invariant every at in 0..done {
      every pass in passes {
        every vehicle in vehicles {
          found.has(Situation { pass: pass.id, vehicle: vehicle.id, event: events[at].id })
        }
      }
    }

    found.append(situations_at(event.id, passes, vehicles))
  }

  found
}

fn situations_at(event: Int, passes: [Choice], vehicles: [Choice]) -> List<Situation> {
  claim every pass in passes {
    every vehicle in vehicles {
      result.has(Situation { pass: pass.id, vehicle: vehicle.id, event })
    }
  }

  claim every situation in result {
    situation.event == event
      and passes.any(pass => pass.id == situation.pass)
      and vehicles.any(vehicle => vehicle.id == situation.vehicle)
  }

  spec are_distinct = has_distinct_ids(passes) and has_distinct_ids(vehicles)
  claim if are_distinct { result.all_distinct(situation => situation) }
  claim result.size == passes.size * vehicles.size

  var found = List<Situation>()
  for row, pass in passes {
    for column, vehicle in vehicles {
      // All that's been found is in an earlier row or column, so the next one is new.
      invariant every situation in found {
        any at in 0..row { passes[at].id == situation.pass }
          or (situation.pass == pass.id
            and any at in 0..column { vehicles[at].id == situation.vehicle })
      }

      invariant if are_distinct { found.all_distinct(situation => situation) }

      found.push(Situation { pass: pass.id, vehicle: vehicle.id, event })
    }
  }

  found
}

// How many situations a rule answers, and in how many it's part of a conflict.
pub data Reach { answers: Int = 0, conflicts: Int = 0 }

// A rule that never wins is left out.
pub fn reach_by_number(book: Book) -> Map<Int, Reach> {
  var reaches = Map<Int, Reach>()
  for situation in situations(book) {
    found = answer(book.rules, situation)
    for winner in found.deciding {
      edit reach = reaches.get_or_insert(winner.number, Reach {})
      if found.verdict is :conflict { reach.conflicts += 1 } else { reach.answers += 1 }
    }
  }

  reaches
}

// ## What the claims mean

pub spec fn is_listed(situation: Situation, book: Book) -> Bool {
  book.choices.any(it => it.kind == :pass and it.id == situation.pass)
    and book.choices.any(it => it.kind == :vehicle and it.id == situation.vehicle)
    and book.choices.any(it => it.kind == :event and it.id == situation.event)
}

spec fn size_of(kind: Kind, book: Book) -> Int { book.choices.count(it => it.kind == kind) }
