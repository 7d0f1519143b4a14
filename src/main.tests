// Scenes run the real main on a simulated network, disk and clock.
import calls { Edit }
import test_tabs { css, open_tab }
import server/scenarios { checkpoint }
import ../share/choice { Label }
import ../share/mark { Plan, Replacement }
import ../share/rule { Wording }
import ./account
import ./lists
import ./scenes/requests { mark_full, propose, publish, reopen_lot, to }
import ./scenes/screens { sign_for }
import ./scenes/stadium { car, depot, game, north, set_up_book, south }
import ./scenes/users { mailed_code, sign_in_by_form }

// Starts the server and runs a scene.
pub fn play(scene: fn()) { play_on([], scene) }

// The same, on a disk that has these files.
pub fn play_on(files: [(Str, [u8])], scene: fn()) {
  settings: [Str] = [
    "ADMIN_EMAIL=admin@example.com",
    "ADMIN_PASSWORD=a-password",
    "SMTP={scenarios.mail_relay_address("smtp")}",
    "MAIL_FROM=app@example.com",
    "SITE_URL=https://app.example",
  ]

  scenarios.run(main, settings: settings, files: files, scene)
}

test "every screen fits a phone and a tablet, even with the longest names"
    with scenarios, test_tabs {
  set_time_limit(3m)
  play(() => {
    sam = set_up_book()
    longest = Label { name: "W".repeat(30), color: :red }
    (pass, lot) =
      (sam.send(Server.lists.add(:pass, longest)), sam.send(Server.lists.add(:lot, longest)))
    publish(sam, Wording { pass, lot, note: "W".repeat(200) })
    _ = propose(sam, Wording { pass, vehicle: car, lot: south, note: "W".repeat(200) })
    van = sam.send(Server.lists.add(:vehicle, longest))
    wordy = Replacement { lot, note: "W".repeat(200) }
    mark_full(sam, north, Plan { usual: wordy, own: Map.of_pairs([(van, wordy)]) })
    mark_full(sam, lot, to(south, note: wordy.note))
    mark_full(sam, depot, Plan { own: Map.of_pairs([(van, Replacement { ..wordy, lot: south })]) })
    reopen_lot(sam, depot)
    _ = sam.send(Server.account.rename(Edit.of("Supervisor", "W".repeat(100))))

    tab = sam.open_tab("/")
    lookup: Text = "/?pass={pass}&vehicle={car}&occasion={game}&picked_at={Clock.now().ms()}"
    for address in [
      lookup,
      "/lots",
      "/rules",
      "/rules/5/change",
      "/drafts",
      "/grid",
      "/history",
      "/lists",
      "/people",
    ] {
      tab.visit(address)
      too_narrow = [360, 700, 780, 1000, 1100].filter(width => {
        tab.resize(width, 800)
        tab.overflows_horizontally(css("html"))
      })

      expect too_narrow == []
    }
  })
}

// A link whose data doesn't fit its address is drawn without one, and nothing else reports that.
test "each section opens from the header, and every link on it has an address"
    with scenarios, test_tabs {
  play(() => {
    sam = set_up_book()
    _ = propose(sam, Wording { lot: south })
    tab = sam.open_tab("/account")
    for at, section in tab.texts(css("header nav a")) {
      expect tab.texts(css("a:not([href])")) == []
      tab.click(css("header nav a:nth-child({at + 1})"))
      expect tab.texts(css("header nav [aria-current=page]")) == [section]
      expect not tab.is_visible("Back to the answer book")
    }

    expect tab.texts(css("a:not([href])")) == []
  })
}

test "no run of clicks breaks a screen" with scenarios, test_tabs {
  set_time_limit(3m)
  play(() => {
    sam = set_up_book()
    _ = propose(sam, Wording { lot: south })
    sam.open_tab(each("/", "/grid", "/drafts", "/lists", "/lots", "/rules/1/change"))
      .run_random_steps(40)
  })
}

test "README's steps lead from an empty server to an attendant's first answer"
    with scenarios, test_tabs {
  play(() => {
    office = open_tab("/")
    sign_in_by_form(office, "admin", "a-password")
    office.click("Lists")
    for (kind, name) in [
      ("pass", "Suite"), ("vehicle", "Car"), ("event", "Football"), ("lot", "Lot A"),
    ] {
      office.type("New {kind}", name)
      office.click("Add {kind}")
    }

    office.click("Rules")
    office.click("New rule")
    office.type("Pass", "Suite")
    office.type("Send them to", "Lot A")
    office.click("Send for approval")
    office.click("Approve")

    since = checkpoint()
    office.click("Crew")
    office.click("Invite someone")
    office.type("Their name", "Ada")
    office.type("Their email", "ada@example.com")
    office.click("Invite")

    booth = open_tab("/reset#{mailed_code("ada", since)}", browser: "private")
    booth.type("Password", "a-password")
    booth.click("Set password")
    booth.click("Sign in with it")
    sign_in_by_form(booth, "ada", "a-password")
    expect sign_for(booth, ["Football", "Suite", "Car"]) == "Send them to Lot A"
  })
}
