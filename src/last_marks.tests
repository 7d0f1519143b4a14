// What the server does with a lot's last mark.
import calls { Seen }
import server/scenarios { TestClient, kill, start, wait }
import ../share/mark { Plan }
import ./main { play }
import ./marks { LastMark }
import ./scenes/arena {
  bus, car, entry_count, fill_lot_a, garage, lot_a, lot_c, overflow, oversize, set_up_full_lot,
  with_buses_to,
}
import ./scenes/phones { wait_until }
import ./scenes/requests {
  closing_time, last_mark_of, last_plan_of, mark_full, put_back, remove_choice, reopen_lot,
  standing_of, to,
}

with scenarios

const level_2: Plan = to(garage, note: "Level 2")

test "a last mark is the one that was reopened or ended, whatever happens to other lots" {
  is_reopened = each(false, true)
  play(() => {
    crew = set_up_full_lot()
    mark_full(crew.sam, lot_a, to(overflow, note: "Gate 9"))
    if is_reopened { reopen_lot(crew.sam, lot_a) } else { wait_until(4, 0) }
    wait(24h, jumps: 1)
    match each("nothing", "reopen", "mark", "remove") {
      "reopen" => reopen_lot(crew.sam, lot_a)
      "mark" => mark_full(crew.sam, lot_c, to(lot_a), until: closing_time + 48h)
      "remove" => remove_choice(crew.sam, garage)
      else => {}
    }

    kill()
    start([])
    expect last_plan_of(lot_a, crew.sue) == to(overflow, note: "Gate 9")
    expect last_plan_of(overflow, crew.sue) is none
    expect not crew.ada.send(Server.marks.current()).has(lot_a)
  })
}

test "a last mark loses a removed vehicle's own replacement, and is forgotten with a lot" {
  is_reopened = each(false, true)
  (removed, left) = each<(List<Int>, Plan?)>(
    ([car, overflow], with_buses_to(oversize, level_2)),
    ([bus], level_2),
    ([bus, oversize], level_2),
    ([oversize], none),
    ([oversize, bus], none),
    ([garage], none),
  )

  play(() => {
    sam = set_up_full_lot().sam
    if is_reopened { reopen_lot(sam, lot_a) } else { wait_until(4, 0) }
    for id in removed { remove_choice(sam, id) }
    expect last_plan_of(lot_a, sam) == left
  })
}

test "a lot that's removed takes its last mark with it, and an older mark doesn't come back" {
  play(() => {
    sam = set_up_full_lot().sam
    reopen_lot(sam, lot_a)
    mark_full(sam, overflow, to(none))
    mark_full(sam, lot_a, to(none))
    mark_full(sam, lot_c, to(none))
    wait_until(4, 0)
    mark_full(sam, lot_c, to(overflow), until: closing_time + 1h)
    wait(1h)
    remove_choice(sam, overflow)
    expect sam.send(Server.marks.last_plans()) == Map.of_pairs([(lot_a, to(none))])
  })
}

fn plan_on(lot: Int, member: TestClient) -> Plan? {
  member.send(Server.marks.current()).get(lot)?.plan
}

test "only a supervisor puts a mark back, and it then lasts for 25 hours at most" {
  play(() => {
    crew = set_up_full_lot()
    reopen_lot(crew.sam, lot_a)
    putting_back = Server.marks.put_back(last_mark_of(lot_a, crew.sam), closing_time)
    for other in [crew.lee, crew.ada] {
      expect other.post_call(putting_back).status() == 403
      expect other.post_call(Server.marks.last_plans()).status() == 403
    }

    expect put_back(crew.sam, lot_a, until: Clock.now()) fails e and e.kind is :invalid
    expect plan_on(lot_a, crew.ada) is none and entry_count(crew) == 4
    put_back(crew.sam, lot_a, until: Clock.now() + 1000h)
    wait(24h + 59m, jumps: 1)
    expect plan_on(lot_a, crew.ada) == with_buses_to(oversize, level_2)
    wait(1m)
    expect plan_on(lot_a, crew.ada) is none and entry_count(crew) == 5
  })
}

test "a last mark that isn't the one that was seen is refused" {
  play(() => {
    crew = set_up_full_lot()
    reopen_lot(crew.sam, lot_a)
    var seen = last_mark_of(lot_a, crew.sam)
    match each("another", "the same again", "trimmed", "made up") {
      "another" => mark_full(crew.sue, lot_a, to(overflow))
      "the same again" => fill_lot_a(crew.sue)
      "trimmed" => remove_choice(crew.sue, bus)
      else => seen = Seen.of(LastMark { ..seen.value, plan: to(garage, note: "Level 9") })
    }

    reopen_lot(crew.sue, lot_a)
    entries = entry_count(crew)
    expect crew.sam.send(Server.marks.put_back(seen, closing_time)) fails e
      and e.code == "changed_elsewhere"
    expect plan_on(lot_a, crew.ada) is none and entry_count(crew) == entries
  })
}

test "a lot that's full, or whose last mark is forgotten, can't be marked full again" {
  play(() => {
    crew = set_up_full_lot()
    expect put_back(crew.sam, lot_a) fails e and e.message == "“Lot A” is full already."
    reopen_lot(crew.sam, lot_a)
    seen = last_mark_of(lot_a, crew.sam)
    remove_choice(crew.sue, garage)
    expect crew.sam.send(Server.marks.put_back(seen, closing_time)) fails e and e.kind is :not_found
    expect plan_on(lot_a, crew.ada) is none and entry_count(crew) == 4
  })
}

test "a mark that's put back may go between lots that filled in either order, and leaves them alone" {
  lots_that_fill = each([lot_c, garage], [garage, lot_c])
  play(() => {
    crew = set_up_full_lot()
    reopen_lot(crew.sam, lot_a)
    for lot in lots_that_fill {
      mark_full(crew.sam, lot, to(if lot == lot_c { lot_a } else { overflow }))
    }

    sues_garage = standing_of(garage, crew.sue)
    put_back(crew.sam, lot_a)
    expect mark.detour(crew.ada.send(Server.marks.current()), :go(lot_c), car)
      == mark.Detour { full: [lot_c, lot_a, garage], last: to(overflow).usual }
    crew.sue.send(Server.marks.reopen(sues_garage))
  })
}

test "a last mark isn't put back while it would make a circle, even across vehicles" {
  (name, later_marks) = each<(Str, List<(Int, Plan)>)>(
    ("Garage", [(garage, to(lot_a))]),
    ("Oversize", [(garage, to(none)), (oversize, to(lot_a))]),
    ("Garage", [(garage, to(overflow)), (overflow, to(lot_c)), (lot_c, to(lot_a))]),
    ("Garage", [(garage, with_buses_to(lot_a, to(overflow)))]),
  )

  play(() => {
    crew = set_up_full_lot()
    reopen_lot(crew.sam, lot_a)
    for (lot, plan) in later_marks { mark_full(crew.sam, lot, plan) }
    expect put_back(crew.sam, lot_a) fails e
      and e.message.starts_with("“{name}” is full, and leads back to “Lot A”.")
    expect plan_on(lot_a, crew.ada) is none and entry_count(crew) == 4 + later_marks.size

    // Marks that have ended make no circle, even if the clock is then put back.
    wait_until(4, 1)
    put_back(crew.sam, lot_a, until: closing_time + 24h)
    scenarios.move_clock(-1h)
    expect crew.ada.send(Server.marks.current()).map((lot, it) => (lot, it.plan))
      == [(lot_a, with_buses_to(oversize, level_2))]
  })
}
