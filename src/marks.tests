// What the server does with marks.
import test_tabs { css }
import server/scenarios { TestClient, wait }
import ../share/choice { Label }
import ./lists
import ./main { play }
import ./scenes/arena {
  car, entry_count, fill_lot_a, garage, lot_a, lot_c, overflow, oversize, set_up_night, suite,
  with_buses_to,
}
import ./scenes/phones { wait_until }
import ./scenes/requests { closing_time, mark_full, remove_choice, reopen_lot, standing_of, to }
import ./scenes/screens { texts_with_times }

with scenarios, test_tabs

fn full_lots(member: TestClient) -> List<Int> {
  member.send(Server.marks.current()).keys().sorted()
}

test "a new replacement is another lot that's open, for every vehicle" {
  play(() => {
    crew = set_up_night()
    fill_lot_a(crew.sam)
    for plan in [to(lot_a), with_buses_to(lot_a, to(overflow))] {
      expect mark_full(crew.sam, garage, plan) fails e
        and e.message == "“Lot A” is full. Pick a lot that's open."
    }

    for plan in [
      to(garage),
      with_buses_to(garage, to(none)),
      to(suite),
      with_buses_to(99, to(none)),
      Plan { own: Map.of_pairs([(suite, mark.Replacement {})]) },
    ] {
      expect mark_full(crew.sam, garage, plan) fails e and e.kind is :invalid
    }

    not_a_lot = Seen.of(Standing { lot: car, mark: none, revision: 0 })
    expect crew.sam.send(Server.marks.save(not_a_lot, to(none), closing_time)) fails e
      and e.kind is :not_found
    expect full_lots(crew.ada) == [lot_a] and entry_count(crew) == 5
  })
}

test "a changed mark may keep a replacement that has filled, for the drivers that it was for" {
  play(() => {
    sam = set_up_night().sam
    fill_lot_a(sam)
    for lot in [garage, oversize] { mark_full(sam, lot, to(overflow)) }
    mark_full(sam, lot_a, with_buses_to(oversize, to(garage, note: "Level 3")))
    for plan in [with_buses_to(oversize, to(oversize)), with_buses_to(garage, to(garage))] {
      expect mark_full(sam, lot_a, plan) fails e and e.kind is :invalid
    }

    mark_full(sam, lot_a, to(garage))
    mark_full(sam, lot_a, with_buses_to(garage, to(lot_c)))
    expect mark_full(sam, lot_a, to(garage)) fails e and e.kind is :invalid
  })
}

test "only a supervisor marks, changes or reopens a lot" {
  play(() => {
    crew = set_up_night()
    fill_lot_a(crew.sam)
    for other in [crew.lee, crew.ada] {
      for lot in [lot_a, garage] {
        seen = standing_of(lot, crew.sam)
        expect other.post_call(Server.marks.save(seen, to(overflow), closing_time)).status() == 403
        expect other.post_call(Server.marks.reopen(seen)).status() == 403
      }
    }

    expect full_lots(crew.ada) == [lot_a] and entry_count(crew) == 5
  })
}

test "a page that hasn't heard of a mark is refused" {
  play(() => {
    crew = set_up_night()
    fill_lot_a(crew.sam)
    (old_overflow, old_lot_c) = (standing_of(overflow, crew.sue), standing_of(lot_c, crew.sue))
    mark_full(crew.sam, lot_c, to(overflow))
    expect crew.sue.send(Server.marks.save(old_overflow, to(lot_c), closing_time)) fails e
      and e.kind is :invalid
    marking = Server.marks.save(old_lot_c, to(garage), closing_time)
    expect crew.sue.send(marking) fails e and e.code == "changed_elsewhere"
    expect entry_count(crew) == 6

    // That goes for a mark that was changed, and for one that has come and gone.
    first_mark = standing_of(lot_c, crew.sue)
    mark_full(crew.sam, lot_c, to(overflow, note: "Gate 9"))
    expect crew.sue.send(Server.marks.reopen(first_mark)) fails e and e.code == "changed_elsewhere"
    reopen_lot(crew.sam, lot_c)
    expect crew.sue.send(marking) fails e and e.code == "changed_elsewhere"
  })
}

test "a mark lasts for 25 hours at most, and one that has ended keeps no replacement" {
  play(() => {
    crew = set_up_night()
    expect mark_full(crew.sam, lot_a, to(garage), until: Clock.now()) fails e and e.kind is :invalid
    mark_full(crew.sam, lot_a, to(garage), until: Clock.now() + 1000h)
    wait(24h + 59m, jumps: 1)
    mark_full(crew.sam, garage, to(none), until: Clock.now() + 1h)
    expect full_lots(crew.ada) == [lot_a, garage]
    wait(1m)
    expect full_lots(crew.ada) == [garage] and entry_count(crew) == 6
    expect mark_full(crew.sam, lot_a, to(garage), until: Clock.now() + 1h) fails e
      and e.kind is :invalid
  })
}

test "a mark that has ended doesn't come back to make a circle if the clock is put back" {
  play(() => {
    crew = set_up_night()
    fill_lot_a(crew.sam)
    wait_until(4, 1)
    mark_full(crew.sam, garage, to(lot_a), until: closing_time + 24h)
    scenarios.move_clock(-1h)
    expect full_lots(crew.ada) == [garage]
  })
}

test "each marking, change and reopening has an entry" {
  play(() => {
    crew = set_up_night()
    fill_lot_a(crew.sam)
    wait(1h)
    mark_full(crew.sue, lot_a, to(none, note: "Try Main Street"))
    reopen_lot(crew.sam, lot_a)
    reopen_lot(crew.sam, lot_a)

    tab = crew.lee.open_tab("/history")
    first = "Bus → Oversize Any other vehicle → Garage “Level 2”"
    second = "Any vehicle → No replacement “Try Main Street”"
    expect tab.texts(css(".what"))[..3] == [
      "Sam reopened Lot A. Before {second}",
      "Sue changed the mark on Lot A. Before {first} After {second}",
      "Sam marked Lot A full. {first}",
    ]
    expect texts_with_times(tab, ".history li > div:first-child")[..3] == [
      "Lot reopened Mar 2, 2027, 12:00 AM",
      "Mark changed Mar 2, 2027, 12:00 AM",
      "Lot marked full Mar 1, 2027, 11:00 PM",
    ]
    expect entry_count(crew) == 7
  })
}

test "a lot or a vehicle can't be removed while a mark that's still on names it" {
  is_reopened = each(false, true)
  play(() => {
    sam = set_up_night().sam
    (east, west) = (
      sam.send(Server.lists.add(:lot, Label { name: "East" })),
      sam.send(Server.lists.add(:lot, Label { name: "West" })),
    )
    mark_full(sam, east, Plan {
      ..to(garage),
      own: Map.of_pairs([(car, mark.Replacement { lot: west })]),
    })

    expect remove_choice(sam, east) fails e
      and e.message == "“East” is marked full. Reopen it first."
    for named in [garage, car, west] {
      expect remove_choice(sam, named) fails e and e.message.starts_with("The mark on “East” names")
    }

    if is_reopened { reopen_lot(sam, east) } else { wait_until(4, 0) }
    for named in [garage, car, west, east] { remove_choice(sam, named) }
  })
}
