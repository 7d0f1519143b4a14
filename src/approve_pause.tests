// Approve does nothing for two seconds after the list of drafts changes on the screen.
import test_tabs { BrowserTab, css }
import server/scenarios { becomes_true, wait }
import ../share/rule { Wording }
import ./answers
import ./arena { adas_phone, phone_of }
import ./big_night {
  NightCrew, bus, car, entry_count, football, overflow, oversize, season, set_up_three_rules,
  sign_for, suite,
}
import ./main { play }
import ./stadium { propose }

with scenarios, test_tabs

const first = Wording { pass: season, vehicle: bus, event: football, lot: oversize }
const second = Wording { pass: suite, vehicle: car, event: football, lot: overflow }
const top_approve = css("article:nth-child(1) button", text: "Approve")

fn set_up_two_drafts() -> NightCrew {
  crew = set_up_three_rules()
  for wording in [first, second] { _ = propose(crew.lee, wording) }
  crew
}

fn drafts_on(handle: Str) -> BrowserTab {
  phone = phone_of(handle)
  phone.click(css("nav [href='/drafts']"))
  phone
}

// Unlike `click`, this doesn't wait for the button to be enabled.
fn tap_top_approve(phone: BrowserTab) {
  phone.finger_down(top_approve, 20.0, 10.0)
  phone.finger_up()
}

fn card_count(phone: BrowserTab) -> Int { phone.count(css("article")) }

fn new_rules(crew: NightCrew) -> List<(Int, Wording)> {
  crew.ada.send(Server.answers.approved()).rules[3..].map(it => (it.number, it.wording))
}

test "a second tap on the same spot doesn't approve the next draft" {
  (reply_takes, gap) = each((0s, 300ms), (1s, 1200ms), (1s, 2s))
  play(() => {
    crew = set_up_two_drafts()
    (booth, phone) = (adas_phone(), drafts_on("sam"))
    if reply_takes > 0s { phone.set_network(:late_reply(reply_takes)) }
    tap_top_approve(phone)
    wait(gap)
    expect card_count(phone) == 1
    tap_top_approve(phone)
    wait(reply_takes + 3s - gap)
    expect new_rules(crew) == [(4, first)] and entry_count(crew) == 4
    expect sign_for(booth, ["Football", "Suite", "Car"]) == "Send them to Lot A Gate 1"

    tap_top_approve(phone)
    expect new_rules(crew) == [(4, first), (5, second)]
    expect becomes_true(5s, () => sign_for(booth, []) == "Send them to Overflow")
  })
}

test "Sue approves as soon as she opens Drafts, and Sam's tap a second later does nothing" {
  play(() => {
    crew = set_up_two_drafts()
    phone = drafts_on("sam")
    tap_top_approve(drafts_on("sue"))
    expect new_rules(crew) == [(4, first)]
    expect becomes_true(5s, () => card_count(phone) == 1)
    wait(1s)
    tap_top_approve(phone)
    expect card_count(phone) == 1 and entry_count(crew) == 4
    wait(2s)
    tap_top_approve(phone)
    expect new_rules(crew) == [(4, first), (5, second)]
  })
}
