// Marks on the server against a plain model of NOTES.md, and with several supervisors at once.
import tasks
import server/scenarios { TestClient, wait }
import ../share/mark { Plan, Replacement }
import ./main { play }
import ./marks
import ./scenes/arena {
  bus, car, entry_count, garage, lot_a, lot_c, overflow, set_up_full_lot, set_up_night,
}
import ./scenes/requests { closing_time, last_mark_of, last_plan_of, reopen_lot, standing_of, to }

with scenarios

table Lot | id: Int {
  a       | lot_a
  c       | lot_c
  deck    | garage
  field   | overflow
}

data Way { to: Lot?, has_note: Bool }
data Drawn { usual: Way, for_bus: Way? }

fn Drawn.way(self, vehicle: Int) -> Way {
  if vehicle == bus { @for_bus else @usual } else { @usual }
}

fn Way.replacement(self) -> Replacement {
  Replacement { lot: @to?.id, note: if @has_note { "Gate 9" } else { "" } }
}

fn Drawn.plan(self) -> Plan {
  var plan = Plan { usual: @usual.replacement() }
  if @for_bus is some(way) { plan.own[bus] = way.replacement() }
  plan
}

type Hours = Int where 1 <= it <= 2
type Step = mark(Lot, Drawn, Hours) | reopen(Lot) | full_again(Lot, Hours) | wait_an_hour
type Steps = List<Step> where it.size <= 14

data Full { lot: Lot, drawn: Drawn, hours_left: Int }
data Model { full: List<Full> = [], last: Map<Int, Drawn> = Map(), entries: Int = 4 }

fn Model.drawn_for(self, lot: Lot) -> Drawn? { @full.first_where(it => it.lot == lot)?.drawn }

fn Model.allows(self, lot: Lot, drawn: Drawn) -> Bool {
  [car, bus].all(vehicle => {
    if vehicle == bus and drawn.for_bus is none { return true }  // Buses then go with the cars.
    next = drawn.way(vehicle).to else return true
    is_kept = @drawn_for(lot)?.way(vehicle).to == next
    next != lot and (is_kept or @drawn_for(next) is none)
  })
}

// Any vehicle's replacement counts, at each step of the way.
fn Model.leads_to(self, drawn: Drawn, target: Lot) -> Bool {
  max_depth 4  // Any more would be a circle.

  [car, bus].any(vehicle => {
    next = drawn.way(vehicle).to else return false
    next == target or (@drawn_for(next) is some(onward) and @leads_to(onward, target))
  })
}

fn Model.set(edit self, lot: Lot, drawn: Drawn?, hours_left: Int) {
  if @drawn_for(lot) != drawn { @entries += 1 }
  if drawn is none and @drawn_for(lot) is some(was) { @last[lot.id] = was }
  @full.retain(it => it.lot != lot)
  if drawn is some(new) { @full.push(Full { lot, drawn: new, hours_left }) }
}

fn Model.detour(self, first: Lot, vehicle: Int) -> mark.Detour? {
  max_depth 4  // Any more would be a circle.

  way = (try @drawn_for(first)).way(vehicle)
  if way.to is some(next) and @detour(next, vehicle) is some(rest) {
    return mark.Detour { full: [first.id] + rest.full, last: rest.last }
  }

  mark.Detour { full: [first.id], last: way.replacement() }
}

fn take_step(edit model: Model, sam: TestClient, step: Step) {
  match step {
    :mark(lot, drawn, hours) => {
      until = Clock.now() + 1h * hours - 1m
      reply = sam.post_call(Server.marks.save(standing_of(lot.id, sam), drawn.plan(), until))
      expect reply.status() == (if model.allows(lot, drawn) { 200 } else { 400 })
      if model.allows(lot, drawn) { model.set(lot, drawn, hours) }
    }
    :reopen(lot) => {
      sam.send(Server.marks.reopen(standing_of(lot.id, sam)))
      model.set(lot, none, 0)
    }
    :full_again(lot, hours) => {
      drawn = model.last.get(lot.id) else return
      until = Clock.now() + 1h * hours - 1m
      reply = sam.post_call(Server.marks.put_back(last_mark_of(lot.id, sam), until))
      is_allowed = model.drawn_for(lot) is none and not model.leads_to(drawn, lot)
      expect reply.status() == (if is_allowed { 200 } else { 400 })
      if is_allowed { model.set(lot, drawn, hours) }
    }
    :wait_an_hour => {
      wait(1h, jumps: 1)
      for edit it in model.full { it.hours_left -= 1 }
      for it in model.full.filter(it => it.hours_left == 0) { model.last[it.lot.id] = it.drawn }
      model.full.retain(it => it.hours_left > 0)
    }
  }
}

test "the server agrees with a plain model of marks" (steps: Steps) {
  set_time_limit(3m)
  check_against_model(steps)
}

// Steps of any kind seldom put one mark back among others.
test "last marks agree with the model when every lot has one" (
  a: Drawn,
  c: Drawn,
  deck: Drawn,
  field: Drawn,
) {
  set_time_limit(3m)
  var steps = List<Step>()
  for at, drawn in [a, c, deck, field] {
    steps += [
      :mark(Lot.all[at], drawn, 1),
      if at % 2 == 0 { :reopen(Lot.all[at]) } else { :wait_an_hour },
    ]
  }

  for lot in Lot.all { steps.push(:full_again(lot, 1)) }
  check_against_model(steps)
}

test "buses that lose their own replacement may join the others at one that has filled" {
  (to_deck, to_field) = (Way { to: :deck, has_note: false }, Way { to: :field, has_note: false })
  check_against_model([
    :mark(:a, Drawn { usual: to_deck, for_bus: to_field }, 1),
    :mark(:deck, Drawn { usual: to_field, for_bus: none }, 1),
    :mark(:a, Drawn { usual: to_deck, for_bus: none }, 1),
  ])
}

fn check_against_model(steps: [Step]) {
  play(() => {
    crew = set_up_night()
    var model = Model {}
    for step in steps {
      take_step(edit model, crew.sam, step)
      heard = crew.ada.send(Server.marks.current())
      for lot in Lot.all {
        for vehicle in [car, bus] {
          expect mark.detour(heard, :go(lot.id), vehicle) == model.detour(lot, vehicle)
        }

        if model.drawn_for(lot) is none {
          expect last_plan_of(lot.id, crew.sam) == model.last.get(lot.id)?.plan()
        }
      }

      expect entry_count(crew) == model.entries
    }
  })
}

test "of two marks at the same time that would make a circle or undo each other, one is saved" {
  set_time_limit(3m)
  (sues_lot, sues_replacement) = each((garage, lot_a), (lot_a, overflow))
  play(() => {
    crew = set_up_night()
    (sams, sues) = (standing_of(lot_a, crew.sam), standing_of(sues_lot, crew.sue))
    replies = simulate(only: [], () => tasks.map_index(2, at => match at {
      0 => crew.sam.post_call(Server.marks.save(sams, to(garage), closing_time))
      else => crew.sue.post_call(Server.marks.save(sues, to(sues_replacement), closing_time))
    }))

    expect replies.count(reply => reply.status() == 200) == 1 and entry_count(crew) == 5
    winner = if replies[0].status() == 200 {
      (lot_a, to(garage))
    } else {
      (sues_lot, to(sues_replacement))
    }

    expect crew.ada.send(Server.marks.current()).map((lot, it) => (lot, it.plan)) == [winner]
  })
}

test "of Full again and another mark at the same time that it clashes with, one is saved" {
  set_time_limit(3m)
  sues_move = each("the same", "another mark", "a circle")
  play(() => {
    crew = set_up_full_lot()
    reopen_lot(crew.sam, lot_a)
    last = last_mark_of(lot_a, crew.sam)
    (sues_lot, sues_plan) = match sues_move {
      "the same" => (lot_a, last.value.plan)
      "another mark" => (lot_a, to(overflow))
      else => (garage, to(lot_a))
    }

    sues = standing_of(sues_lot, crew.sue)
    replies = simulate(only: [], () => tasks.map_index(2, at => match at {
      0 => crew.sam.post_call(Server.marks.put_back(last, closing_time))
      _ if sues_move == "the same" => crew.sue.post_call(Server.marks.put_back(last, closing_time))
      else => crew.sue.post_call(Server.marks.save(sues, sues_plan, closing_time))
    }))

    expect replies.count(reply => reply.status() == 200) == 1 and entry_count(crew) == 5
    winner = if replies[0].status() == 200 {
      (lot_a, last.value.plan)
    } else {
      (sues_lot, sues_plan)
    }

    expect crew.ada.send(Server.marks.current()).map((lot, it) => (lot, it.plan)) == [winner]
  })
}
