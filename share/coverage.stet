// How the book answers every combination of a pass, a vehicle and an event.
import ./book { Book }
import ./choice { Choice }
import ./matching { Verdict, answer }
import ./rule { Situation }

// A situation that the rules forget or contradict.
pub data Problem { situation: Situation, verdict: Verdict }

pub fn problems(book: Book) -> List<Problem> {
  // Every combination that doesn't get a lot is there.
  claim every situation in situations(book) {
    verdict = answer(book.rules, situation).verdict
    verdict is :go(_) or result.has(Problem { situation, verdict })
  }

  // There are no false alarms.
  claim every found in result {
    found.verdict == answer(book.rules, found.situation).verdict and found.verdict is not :go(_)
  }

  situations(book)
    .map(situation => Problem { situation, verdict: answer(book.rules, situation).verdict })
    .filter(found => found.verdict is not :go(_))
}

// They're in the lists' order, by event, then pass, then vehicle.
pub fn situations(book: Book) -> List<Situation> {
  claim every pass in book.choices {
    every vehicle in book.choices {
      every event in book.choices {
        if pass.kind == :pass and vehicle.kind == :vehicle and event.kind == :event {
          result.has(Situation { pass: pass.id, vehicle: vehicle.id, event: event.id })
        }
      }
    }
  }

  (passes, vehicles) = (book.list(:pass), book.list(:vehicle))
  book.list(:event).flat_map(event => situations_at(event.id, passes, vehicles))
}

fn situations_at(event: Int, passes: [Choice], vehicles: [Choice]) -> List<Situation> {
  claim every pass in passes {
    every vehicle in vehicles {
      result.has(Situation { pass: pass.id, vehicle: vehicle.id, event })
    }
  }

  var found = List<Situation>()
  for pass in passes {
    for vehicle in vehicles {
      found.push(Situation { pass: pass.id, vehicle: vehicle.id, event })
    }
  }

  found
}

// How many situations a rule answers, and in how many it's part of a conflict.
pub data Reach { answers: Int = 0, conflicts: Int = 0 }

// A rule that never wins is left out.
pub fn reach_by_number(book: Book) -> Map<Int, Reach> {
  var reaches = Map<Int, Reach>()
  for situation in situations(book) {
    found = answer(book.rules, situation)
    for winner in found.deciding {
      edit reach = reaches.get_or_insert(winner.number, Reach {})
      if found.verdict is :conflict { reach.conflicts += 1 } else { reach.answers += 1 }
    }
  }

  reaches
}
