// A tap on Lots works once the page has shown the lot as it now is for two seconds.
import test_tabs { BrowserTab }
import server/scenarios { becomes_true, wait }
import ./main { play }
import ./marks
import ./scenes/arena { Crew, bus, entry_count, fill_lot_a, garage, lot_a, overflow, set_up_arena, to_garage }
import ./scenes/phones { adas_phone, lots_on, wait_until }
import ./scenes/requests { closing_time, last_plan_of, mark_full, put_back, remove_choice, reopen_lot, to }
import ./scenes/screens { lot_rows, sign_for }

with scenarios, test_tabs

const full_again = "Mark Lot A full again"

fn set_up_reopened_lot() -> Crew {
  crew = set_up_arena()
  wait_until(18, 0)
  fill_lot_a(crew.sam)
  reopen_lot(crew.sam, lot_a)
  crew
}

fn comes_to_show(phone: BrowserTab, text: Str) -> Bool {
  becomes_true(5s, () => lot_rows(phone)[0].contains(text))
}

test "one tap on Full again is enough, after the same mark has come and gone while the phone slept" {
  set_time_limit(2m)
  play(() => {
    crew = set_up_reopened_lot()
    phone = lots_on("sam")
    phone.hide()
    put_back(crew.sue, lot_a)
    wait_until(9, 0)
    phone.show()
    wait(3s)
    phone.click(full_again)
    expect sign_for(adas_phone(), ["Football", "Suite", "Car"]) == to_garage
    expect entry_count(crew) == 7
  })
}

test "one tap is enough three seconds after a row is redrawn, but not from a page that's behind" {
  play(() => {
    crew = set_up_reopened_lot()
    phone = lots_on("sam")
    remove_choice(crew.sue, bus)
    expect comes_to_show(phone, "Any vehicle → Garage")
    wait(3s)
    phone.click(full_again)
    expect crew.ada.send(Server.marks.current()).get(lot_a)?.plan == to(garage, note: "Level 2")

    mark_full(crew.sue, lot_a, to(garage, note: "Level 3"))
    expect comes_to_show(phone, "Level 3")
    wait(3s)
    phone.click("Reopen Lot A")
    expect crew.ada.send(Server.marks.current()).is_empty()

    wait(3s)
    phone.set_network(:offline)
    mark_full(crew.sue, lot_a, to(overflow))
    reopen_lot(crew.sue, lot_a)
    phone.click(full_again)
    phone.set_network(:ok)
    expect becomes_true(30s, () => phone.screen().contains("has changed since you saw it"))
    expect crew.ada.send(Server.marks.current()).is_empty()
  })
}

type Deed = toggle | come_and_go | mark_with_new_note | save_unchanged | remove_bus | run_out

fn is_full(crew: Crew) -> Bool { crew.ada.send(Server.marks.current()).has(lot_a) }

fn toggle(crew: Crew) {
  if is_full(crew) { reopen_lot(crew.sue, lot_a) } else { put_back(crew.sue, lot_a) }
}

fn carry_out(deed: Deed, crew: Crew, serial: Int) {
  plan = last_plan_of(lot_a, crew.sue) else never
  match deed {
    :toggle => toggle(crew)
    :come_and_go => for _ in 0..2 { toggle(crew) }
    :mark_with_new_note => mark_full(crew.sue, lot_a, to(garage, note: "Bay {serial}"))
    :save_unchanged => mark_full(crew.sue, lot_a, plan, until: closing_time + 1h)
    :remove_bus if plan.own.has(bus) and not is_full(crew) => remove_choice(crew.sue, bus)
    :remove_bus => {}
    :run_out => {
      mark_full(crew.sue, lot_a, plan, until: Clock.now() + 3s)
      wait(6s)
    }
  }
}

// Where Sam's phone is while Sue acts.
type Whereabouts = watching | pocket | no_signal
data Step { deed: Deed, sam: Whereabouts, then_taps: Bool }
type Steps = List<Step> where it.size <= 4

fn check_first_taps(starts_full: Bool, steps: [Step]) {
  play(() => {
    crew = set_up_reopened_lot()
    if starts_full { toggle(crew) }
    phone = crew.sam.open_tab("/lots")
    for serial, step in steps {
      if step.sam is :pocket { phone.hide() }
      if step.sam is :no_signal { phone.set_network(:offline) }
      carry_out(step.deed, crew, serial)
      if step.sam is :pocket { phone.show() }
      phone.set_network(:ok)

      fresh = crew.sue.open_tab("/lots")
      as_it_is = lot_rows(fresh)[0]
      fresh.close()
      expect comes_to_show(phone, as_it_is)
      if not step.then_taps { continue }

      wait(2s)
      (was_full, plan) = (is_full(crew), last_plan_of(lot_a, crew.sue))
      phone.click(if was_full { "Reopen Lot A" } else { full_again })
      expect is_full(crew) != was_full and last_plan_of(lot_a, crew.sue) == plan
    }
  })
}

test "whatever was done to a lot, the first tap works once its row has been right for two seconds" {
  set_time_limit(3m)
  step = Step { deed: each(Deed.all), sam: each(Whereabouts.all), then_taps: true }
  check_first_taps(each(false, true), [step])
}

test "that holds after any run of changes and taps" (starts_full: Bool, steps: Steps) {
  set_time_limit(3m)
  check_first_taps(starts_full, steps)
}
