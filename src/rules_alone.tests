// The screens that go by the rules alone, while a lot is full.
import test_tabs { css }
import server/scenarios { becomes_true, wait }
import ../share/rule { Wording }
import ./main { play }
import ./scenes/arena { day, fill_lot_a, lot_a, overflow, oversize, set_up_night, to_garage }
import ./scenes/phones { wait_until }
import ./scenes/requests { mark_full, propose, to }
import ./scenes/screens { sign, sign_for }

with scenarios, test_tabs

test "Rules tags a full lot until its mark ends, even with no signal" {
  set_time_limit(2m)
  play(() => {
    crew = set_up_night()
    tab = crew.ada.open_tab("/rules")
    tagged = css("td:has(.badge.danger):has(.label-text)")
    expect tab.texts(tagged) == []
    fill_lot_a(crew.sam)
    expect becomes_true(5s, () => tab.texts(tagged) == ["Lot A Full Gate 1"])
    tab.set_network(:offline)
    tab.hide()
    wait_until(4, 1)
    tab.show()
    expect tab.texts(tagged) == []
  })
}

test "the grid names the full lots on screen, and is otherwise as it was" {
  play(() => {
    crew = set_up_night()
    tab = crew.lee.open_tab("/grid")
    tab.click(css("[role=tab]:nth-child(2)"))
    cells = tab.texts(css(".bay"))
    expect tab.count(css(".full-line")) == 0
    mark_full(crew.sam, overflow, to(oversize))
    line = "Overflow is full. The grid goes by the rules alone."
    expect becomes_true(5s, () => tab.is_visible(line))
    expect tab.texts(css(".stats dd")) == ["8 of 12", "1", "3"] and tab.texts(css(".bay")) == cells

    wait(1s)
    tab.click("Season · Car · Concert: Overflow")
    expect tab.texts(css(".sign")) == ["Send them to Overflow"]
    tab.click("Close")
    tab.set_printing(true)
    expect not tab.is_visible(line)
  })
}

test "a mark changes nothing about a draft or its approval, and then applies to the new rule" {
  play(() => {
    crew = set_up_night()
    _ = propose(crew.lee, Wording { pass: day, lot: lot_a })
    (office, booth) = (crew.sam.open_tab("/drafts"), crew.ada.open_tab("/"))
    office.click(css(".impact summary"))
    effects = office.texts(css(".impact summary, .impact li .muted"))
    expect effects[0] == "Answers 3 situations that had no answer"
    expect effects[1..] == List<Text>.filled(3, "No answer → Lot A")

    card = office.texts(css(".draft"))
    fill_lot_a(crew.sue)
    wait(3s)
    expect office.texts(css(".draft")) == card
    expect sign_for(booth, ["Day", "Car"]).starts_with("No answer")
    office.click("Approve")
    expect office.is_visible("Rule 5 is in force.")
    wait(3s)
    expect sign(booth) == to_garage
    expect sign_for(booth, ["Bus"]) == "Lot A is full. Send them to Oversize"
  })
}
