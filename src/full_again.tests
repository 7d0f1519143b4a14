// A lot's last mark, and the button that puts it back. Times are by Sam's clock.
import test_tabs
import server/scenarios { wait }
import ./account { signed_in }
import ./arena { adas_phone }
import ./big_night { sign_for }
import ./history
import ./main { play_on }

with scenarios, test_tabs

const to_garage = "Lot A is full. Send them to Garage Level 2"

// The release before last marks were kept saved these, at the end of `set_up_full_lot`.
const old_head: [u8] = embed "../test/book_before_last_marks/state.0"
const old_rows: [u8] = embed "../test/book_before_last_marks/state.1"

test "a book from before last marks opens with its mark on" {
  play_on([("data/state.0", old_head), ("data/state.1", old_rows)], () => {
    wait(15h)
    expect signed_in("lee").send(Server.history.list(none)).entries.size == 3
    expect sign_for(adas_phone(), ["Football", "Suite", "Car"]) == to_garage
  })
}
