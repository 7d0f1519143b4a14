// Approve does nothing for two seconds after the list of drafts changes on the screen.
import calls { Edit, Seen }
import test_tabs { BrowserTab, css }
import server/scenarios { becomes_true, wait }
import ../share/choice { Label }
import ../share/rule { Wording }
import ./answers
import ./drafts { Writing }
import ./lists
import ./main { play }
import ./review
import ./scenes/arena {
  Crew, bus, car, concert, day, entry_count, football, garage, lot_a, overflow, oversize, season,
  set_up_arena, suite, to_lot_a,
}
import ./scenes/phones { adas_phone, phone_of }
import ./scenes/requests { add_choices, harms_of, mark_full, propose, to }
import ./scenes/screens { comes_to_say, sign_for }

with scenarios, test_tabs

const first = Wording { pass: season, vehicle: bus, event: football, lot: oversize }
const second = Wording { pass: suite, vehicle: car, event: football, lot: overflow }

fn set_up_two_drafts() -> Crew {
  crew = set_up_arena()
  for wording in [first, second] { _ = propose(crew.lee, wording) }
  crew
}

fn drafts_on(handle: Str) -> BrowserTab {
  phone = phone_of(handle)
  phone.click(css("nav [href='/drafts']"))
  phone
}

// A test can't aim at a button that's off, so this aims at its place in the row.
fn tap_top_approve(phone: BrowserTab) {
  phone.finger_down(css("article:nth-child(1) > .row"), 20.0, 10.0)
  phone.finger_up()
}

fn card_count(phone: BrowserTab) -> Int { phone.count(css("article")) }

fn new_rules(crew: Crew) -> List<(Int, Wording)> {
  crew.ada.send(Server.answers.approved()).rules[3..].map(it => (it.number, it.wording))
}

test "a second tap on the same spot doesn't approve the next draft" {
  set_time_limit(2m)
  (reply_takes, gap) = each((0s, 300ms), (1s, 1200ms), (1s, 2s))
  play(() => {
    crew = set_up_two_drafts()
    (booth, phone) = (adas_phone(), drafts_on("sam"))
    if reply_takes > 0s { phone.set_network(:late_reply(reply_takes)) }
    tap_top_approve(phone)
    wait(gap)
    expect card_count(phone) == 1
    tap_top_approve(phone)
    wait(reply_takes + 3s - gap)
    expect new_rules(crew) == [(4, first)] and entry_count(crew) == 4
    expect sign_for(booth, ["Football", "Suite", "Car"]) == to_lot_a

    tap_top_approve(phone)
    expect new_rules(crew) == [(4, first), (5, second)]
    expect comes_to_say(booth, "Send them to Overflow")
  })
}

test "Sue approves as soon as she opens Drafts, and Sam's tap a second later does nothing" {
  set_time_limit(2m)
  play(() => {
    crew = set_up_two_drafts()
    phone = drafts_on("sam")
    tap_top_approve(drafts_on("sue"))
    expect new_rules(crew) == [(4, first)]
    expect becomes_true(5s, () => card_count(phone) == 1)
    wait(1s)
    tap_top_approve(phone)
    expect card_count(phone) == 1 and entry_count(crew) == 4
    wait(2s)
    tap_top_approve(phone)
    expect new_rules(crew) == [(4, first), (5, second)]
  })
}

type Deed =
  | draft
  | reword
  | withdraw
  | send_back
  | approve
  | rename_lot
  | add_vehicle
  | add_lot
  | mark

// Each deed is done to the first card, and `serial` makes its names new.
fn carry_out(deed: Deed, crew: Crew, serial: Int) {
  listed = crew.sue.send(Server.drafts.list())[0]
  seen = Seen.of(listed.proposal)
  was = Writing { wording: listed.proposal.change.wording() else never }
  match deed {
    :draft => _ = propose(crew.lee, Wording { pass: day, event: concert, lot: garage })
    :reword => {
      now = Writing { wording: Wording { ..was.wording, note: "Gate {serial}" } }
      _ = crew.lee.send(Server.drafts.revise(seen.value.id, Edit.of(was, now)))
    }
    :withdraw => crew.lee.send(Server.drafts.withdraw(seen))
    :send_back if listed.is_waiting => crew.sue.send(Server.review.send_back(seen, "Why?"))
    :approve if listed.is_waiting => {
      _ = crew.sue.send(Server.review.approve(seen, harms_of(seen, crew.sue)))
    }
    :rename_lot => {
      label = crew.sue.send(Server.answers.approved()).label(was.wording.lot)
      renaming = Edit.of(label, Label { name: "Lot {serial}" })
      _ = crew.sue.send(Server.lists.relabel(was.wording.lot, renaming))
    }
    :add_vehicle => add_choices(crew.sue, :vehicle, ["Van {serial}"])
    :add_lot => add_choices(crew.sue, :lot, ["Field {serial}"])
    :mark => mark_full(crew.sue, lot_a, to(garage, note: "Level {serial}"))
    else => {}
  }
}

// Where Sam is when it's done. While he's on another screen, his page doesn't hear of it.
type Whereabouts = watching | pocket | away_and_back | away_and_link | away_and_reload
data Step { deed: Deed, sam: Whereabouts, is_quick: Bool }
type Steps = List<Step> where it.size <= 3

const glance = 250ms

fn cards(tab: BrowserTab) -> List<Text> {
  tab.texts(css("article :is(h2, .badge, .phrase, .remark, summary)"))
}

// This goes only by what the screen shows, whatever has caused it.
fn check_pauses(steps: [Step]) {
  play(() => {
    crew = set_up_two_drafts()
    for lot in [garage, overflow] {
      _ = propose(crew.lee, Wording { pass: day, event: football, lot })
    }

    tab = crew.sam.open_tab("/drafts")
    var shown = cards(tab), steady_for = 1m
    for serial, step in steps {
      is_away = step.sam is not :watching | :pocket
      if step.sam is :pocket { tab.hide() }
      if is_away {
        tab.click("Grid")
        if step.sam is not :away_and_reload { tab.set_network(:offline) }
      }

      carry_out(step.deed, crew, serial)
      match step.sam {
        :watching => {}
        :pocket => tab.show()
        :away_and_back => tab.back()
        :away_and_link => tab.click(css("nav [href='/drafts']"))
        :away_and_reload => tab.visit("/drafts")
      }

      if is_away {
        expect becomes_true(10s, () => not cards(tab).is_empty())
        (shown, steady_for) = (cards(tab), 1m)
        tab.set_network(:ok)
      }

      for _ in 0..(if step.is_quick { 5 } else { 14 }) {
        if cards(tab) != shown { (shown, steady_for) = (cards(tab), 0s) }
        if steady_for < 2s - glance { expect tab.count(css("article .primary:enabled")) == 0 }
        if steady_for > 2s { expect tab.count(css("article button:disabled")) == 0 }
        wait(glance)
        steady_for += glance
      }
    }
  })
}

test "Approve is off for just the two seconds after any change to the cards, wherever Sam was" {
  set_time_limit(3m)
  check_pauses([Step { deed: each(Deed.all), sam: each(Whereabouts.all), is_quick: false }])
}

test "those two seconds begin again with each change" (steps: Steps) {
  set_time_limit(3m)
  check_pauses([Step { deed: :draft, sam: :watching, is_quick: true }] + steps)
}

test "Approve is off when the list that Back has shown at once turns out to be out of date" {
  play(() => {
    crew = set_up_two_drafts()
    tab = crew.sam.open_tab("/drafts")
    tab.click("Rules")
    tab.set_network(:late_request(1s), only: "/_calls/drafts/workbook")
    tab.back()
    expect card_count(tab) == 2 and tab.count(css("article button:disabled")) == 0
    carry_out(:approve, crew, 1)
    expect becomes_true(5s, () => card_count(tab) == 1)
    wait(1500ms)
    expect tab.is_disabled("Approve")
  })
}
