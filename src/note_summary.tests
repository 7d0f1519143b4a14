// What's said of a draft that changes a note.
import test_tabs { BrowserTab, css }
import server/scenarios { wait }
import ./history
import ./main { play, play_on }
import ./marks
import ./scenes/arena { set_up_night }
import ./scenes/users { signed_in }

with scenarios, test_tabs

const no_driver = "No driver would be sent anywhere different."

fn summary(tab: BrowserTab) -> Text { tab.texts(css(".impact")).join("") }

// The release before lots could be marked saved these, at the end of `set_up_night`.
const old_head: [u8] = embed "../test/book_before_marks/state.0"
const old_rows: [u8] = embed "../test/book_before_marks/state.1"

test "a book from before marks has every lot open, and a draft that changes only a note says so" {
  play_on([("data/state.0", old_head), ("data/state.1", old_rows)], () => {
    wait(15h)
    lee = signed_in("lee")
    expect lee.send(Server.history.list(none)).entries.size == 4
    expect lee.send(Server.marks.current()).is_empty()
    tab = lee.open_tab("/rules/1/change")
    expect summary(tab) == no_driver
    tab.type("Note for attendants", "Gate 2")
    expect summary(tab) == "{no_driver} Attendants will see a different note."
    tab.click("Send for approval")
    expect tab.address() == "/drafts"
    expect summary(tab) == "{no_driver} Attendants will see a different note."
  })
}

test "a draft that changes neither an answer nor a note doesn't speak of one" {
  play(() => {
    tab = set_up_night().lee.open_tab("/rules/2/change")
    tab.type("Event", "Football")
    tab.click("Send for approval")
    expect (tab.address(), summary(tab)) == ("/drafts", no_driver)
  })
}
