// What earlier releases saved still opens. Each book is a copy of that release's data folder.
import test_tabs { css }
import server/scenarios { wait }
import ./history
import ./main { play_on }
import ./marks
import ./scenes/arena { to_garage, to_lot_a }
import ./scenes/phones { adas_phone, lots_on, pocket_until, wait_until }
import ./scenes/requests { newest_draft }
import ./scenes/screens { bylines, comes_to_say, picked_event, rename_from_crew, sign_for }
import ./scenes/users { signed_in }

with scenarios, test_tabs

fn play_on_book(folder: [(Str, [u8])], scene: fn()) {
  paths = folder.map(((name, _)) => "data/{name}")
  play_on(List.filled_by(folder.size, at => (paths[at][..], folder[at].1)), scene)
}

// This was saved two days after Sam had approved three of Lee's rules.
const before_renames = embed "../test/book_before_renames/"

test "entries that an earlier release saved keep the names that they showed then" {
  play_on_book(before_renames, () => {
    wait(72h)
    by_lee_and_sam = List<Text>.filled(3, "Written by Lee, approved by Sam.")
    office = signed_in("sam").open_tab("/")
    expect bylines(office) == by_lee_and_sam
    rename_from_crew(office, "lee", "Lee Park")
    rename_from_crew(office, "lee", "Lee Park-Diaz")
    rename_from_crew(office, "sam", "Sam Ortiz")
    scenarios.kill()
    scenarios.start([])
    expect bylines(office) == by_lee_and_sam
    expect office.texts(css(".history li > div > b"))
      == List<Text>.filled(3, "Person renamed") + ["Rule 3 added", "Rule 2 added", "Rule 1 added"]
  })
}

// This was saved at the end of `set_up_night`.
const before_marks = embed "../test/book_before_marks/"

test "a book from before marks opens with every lot open, and takes a draft" {
  play_on_book(before_marks, () => {
    wait(15h)
    lee = signed_in("lee")
    expect lee.send(Server.history.list(none)).entries.size == 4
    expect lee.send(Server.marks.current()).is_empty()
    tab = lee.open_tab("/rules/1/change")
    tab.type("Note for attendants", "Gate 2")
    tab.click("Send for approval")
    proposal = newest_draft(lee).proposal
    expect (proposal.before?.note, proposal.after?.note) == ("Gate 1", "Gate 2")
  })
}

// This was saved at the end of `set_up_full_lot`.
const before_last_marks = embed "../test/book_before_last_marks/"

test "a book from before last marks opens with its mark on, which can be reopened and put back" {
  play_on_book(before_last_marks, () => {
    wait(15h)
    expect signed_in("lee").send(Server.history.list(none)).entries.size == 3
    (booth, phone) = (adas_phone(), lots_on("sam"))
    expect sign_for(booth, ["Football", "Suite", "Car"]) == to_garage
    phone.click("Reopen Lot A")
    expect comes_to_say(booth, to_lot_a)
    wait(1s)
    phone.click("Mark Lot A full again")
    expect comes_to_say(booth, to_garage)
  })
}

// Events lasted 16 hours when this was saved, and Concert had been set at 7 p.m.
const with_16_hour_event = embed "../test/book_with_16_hour_event/"

test "an event that an earlier release set keeps the end that it has" {
  play_on_book(with_16_hour_event, () => {
    wait_until(20, 0)
    booth = adas_phone()
    expect picked_event(booth) == "Concert"
    pocket_until(booth, 10, 59)
    expect sign_for(booth, ["Season", "Car"]) == "Send them to Overflow"
    wait_until(11, 1)
    expect picked_event(booth) == ""
  })
}
