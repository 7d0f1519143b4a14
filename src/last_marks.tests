// What the server does with a lot's last mark.
import server/scenarios { kill, start, wait }
import ../share/mark { Plan }
import ./arena { wait_until }
import ./big_night {
  bus, car, closing_time, garage, last_plan_of, lot_a, lot_c, mark_full, overflow, oversize,
  remove_choice, reopen_lot, set_up_full_lot, to, with_buses_to,
}
import ./main { play }
import ./marks

with scenarios

const level_2: Plan = to(garage, note: "Level 2")

test "a last mark is the one that was reopened or ended, whatever happens to other lots" {
  is_reopened = each(false, true)
  play(() => {
    crew = set_up_full_lot()
    mark_full(crew.sam, lot_a, to(overflow, note: "Gate 9"))
    if is_reopened { reopen_lot(crew.sam, lot_a) } else { wait_until(4, 0) }
    wait(24h, jumps: 1)
    match each("nothing", "reopen", "mark", "remove") {
      "reopen" => reopen_lot(crew.sam, lot_a)
      "mark" => mark_full(crew.sam, lot_c, to(lot_a), until: closing_time + 48h)
      "remove" => remove_choice(crew.sam, garage)
      else => {}
    }

    kill()
    start([])
    expect last_plan_of(lot_a, crew.sue) == to(overflow, note: "Gate 9")
    expect last_plan_of(overflow, crew.sue) is none
    expect not crew.ada.send(Server.marks.current()).has(lot_a)
  })
}

test "a last mark loses a removed vehicle's own replacement, and is forgotten with a lot" {
  is_reopened = each(false, true)
  (removed, left) = each<(List<Int>, Plan?)>(
    ([car, overflow], with_buses_to(oversize, level_2)),
    ([bus], level_2),
    ([bus, oversize], level_2),
    ([oversize], none),
    ([oversize, bus], none),
    ([garage], none),
  )

  play(() => {
    sam = set_up_full_lot().sam
    if is_reopened { reopen_lot(sam, lot_a) } else { wait_until(4, 0) }
    for id in removed { remove_choice(sam, id) }
    expect last_plan_of(lot_a, sam) == left
  })
}

test "a lot that's removed takes its last mark with it, and an older mark doesn't come back" {
  play(() => {
    sam = set_up_full_lot().sam
    reopen_lot(sam, lot_a)
    mark_full(sam, overflow, to(none))
    mark_full(sam, lot_a, to(none))
    mark_full(sam, lot_c, to(none))
    wait_until(4, 0)
    mark_full(sam, lot_c, to(overflow), until: closing_time + 1h)
    wait(1h)
    remove_choice(sam, overflow)
    expect sam.send(Server.marks.last_plans()) == Map.of_pairs([(lot_a, to(none))])
  })
}
