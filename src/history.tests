import calls { Edit, Seen }
import tasks
import test_tabs { css }
import server/scenarios { TestClient }
import ../share/choice { Color }
import ../share/rule { Rule, Wording }
import ./account
import ./drafts { Writing }
import ./lists
import ./main { play }
import ./people
import ./review
import ./scenes/arena { Crew, set_up_arena }
import ./scenes/requests { approve_newest, propose, publish, seen_by }
import ./scenes/stadium { gold, north, set_up_lists, south }
import ./scenes/users { attendant, invited, leader }

with scenarios, test_tabs

test "the history keeps each approval in the words that it had then" {
  play(() => {
    (sam, lee) = (set_up_lists(), leader("lee"))
    first = Writing { wording: Wording { lot: north } }
    second = Writing { wording: Wording { lot: south }, reason: "Paving" }
    publish(sam, first.wording)
    _ = lee.send(Server.drafts.reword(1, Edit.of(first, second)))
    approve_newest(sam)
    _ = sam.send(
      Server.lists.relabel(south, Edit.of(Label { name: "South" }, Label { name: "River" }))
    )
    lee.send(Server.drafts.retire(Seen.of(Rule { number: 1, wording: second.wording }), ""))
    approve_newest(sam)

    (tab, anyone) = (lee.open_tab("/history"), "Any pass Any vehicle Any event")
    expect tab.texts(css(".history li > div > b"))
      == ["Rule 1 retired", "Lot renamed", "Rule 1 changed", "Rule 1 added"]
    expect tab.texts(css(".what")) == [
      "Before {anyone} → River After Out of the book Written by lee, approved by Supervisor.",
      "Supervisor renamed the lot South to River.",
      "Before {anyone} → North After {anyone} → South Written by lee, approved by Supervisor. Why: Paving",
      "{anyone} → North Written by Supervisor, approved by Supervisor.",
    ]
    expect attendant("ada").send(Server.history.list(none)) fails e and e.kind is :forbidden
  })
}

test "the second page starts where the first one ends" {
  play(() => {
    sam = set_up_lists()
    var current = Writing { wording: Wording { lot: north, note: "1" } }
    publish(sam, current.wording)
    for version in 2..=27 {
      next = Writing { wording: Wording { lot: north, note: "{version}" } }
      current = sam.send(Server.drafts.reword(1, Edit.of(current, next)))
      approve_newest(sam)
    }

    tab = sam.open_tab("/history")
    expect tab.texts(css("dd:last-child .note")) == List.filled_by(25, at => "“{27 - at}”")
    tab.click("Older")
    expect tab.texts(css(".note")) == ["“1”", "“2”", "“1”"]  // before, after, and the first
  })
}

// With so few words, a new name is often the old one, or is taken.
type Word = alpha | beta | gamma
type Who = sam | lee

type Step =
  | rename_self(by: Who, to: Word)
  | rename_person(by: Who, pick: u8, to: Word)
  | invite(name: Word)
  | relabel(by: Who, pick: u8, to: Word?, color: Color?)
  | move(pick: u8)
  | approve(author: Who)

type Steps = List<Step> where it.size <= 12

// Takes the step, and returns what the history should say of it.
fn take_step(crew: Crew, step: Step, note: Str) -> ShownDeed? {
  (book, everyone) = (crew.sam.send(Server.drafts.workbook()), crew.sam.send(Server.people.list()))
  sam = name_of(crew.sam)
  match step {
    :rename_self(by, to) => {
      member = crew.member(by)
      reply = member.post_call(Server.account.rename(Edit.of(name_of(member), to.name)))
      expect reply.status() == (if by is :sam { 200 } else { 403 })
      if by is :sam { renaming(sam, none, sam, to.name) } else { none }
    }
    :rename_person(by, pick, to) => {
      person = everyone[pick % everyone.size]
      reply =
        crew.member(by).post_call(Server.people.rename(person.id, Edit.of(person.name, to.name)))
      expect reply.status() == (if by is :sam { 200 } else { 403 })
      if by is :sam { renaming(sam, none, person.name, to.name) } else { none }
    }
    :invite(name) => {
      crew.sam.send(Server.people.invite(name.name, "kim@example.com", :attendant))
      renaming(sam, none, (try everyone.first_where(it => it.is_invited)).name, name.name)
    }
    :relabel(by, pick, to, color) => {
      listed = book.choices[pick % book.choices.size]
      label = Label { name: to?.name else listed.label.name, color }
      is_taken =
        book.list(listed.kind).any(it => it.id != listed.id and it.label.name == label.name)
      reply =
        crew.member(by).post_call(Server.lists.relabel(listed.id, Edit.of(listed.label, label)))
      expect (reply.status() == 200) == (by is :sam and not is_taken)
      if reply.status() == 200 {
        renaming(sam, listed.kind, listed.label.name, label.name)
      } else {
        none
      }
    }
    :move(pick) => {
      crew.sam.send(Server.lists.move(book.choices[pick % book.choices.size].id, none))
      none
    }
    :approve(author) => {
      was = book.rules[0].wording
      now = Wording { ..was, note }
      rewording = Edit.of(Writing { wording: was }, Writing { wording: now })
      _ = crew.member(author).send(Server.drafts.reword(1, rewording))
      approve_newest(crew.sam)
      :approval(ShownApproval {
        number: 1,
        before: book.phrase(was),
        after: book.phrase(now),
        reason: "",
        author: name_of(crew.member(author)),
        approver: sam,
      })
    }
  }
}

fn Crew.member(self, who: Who) -> TestClient {
  if who is :sam { @sam } else { @lee }
}

fn name_of(member: TestClient) -> Text { member.send(Server.account.me()).name }

fn renaming(renamer: Str, kind: Kind?, old_name: Str, new_name: Str) -> ShownDeed? {
  if old_name == new_name { return none }
  :rename(ShownRename { kind, old_name, new_name, renamer })
}

test "each rename or approval adds one entry, which goes on saying what it said" (steps: Steps) {
  set_time_limit(3m)
  play(() => {
    crew = set_up_arena()
    var earlier = crew.lee.send(Server.history.list(none)).entries
    for at, step in steps {
      added = take_step(crew, step, "Step {at}")
      entries = crew.lee.send(Server.history.list(none)).entries
      count = if added is none { 0 } else { 1 }
      expect entries[count..] == earlier and entries[..count].first()?.deed == added
      earlier = entries
    }
  })
}

test "renames and an approval at the same time each get an entry, in the order that they were saved" {
  set_time_limit(3m)
  play(() => {
    // A short set-up leaves time for more orders.
    (sam, (author, _)) = (set_up_lists(), invited("Lee", :leader))
    publish(sam, Wording { lot: north })
    _ = propose(author, Wording { pass: gold, lot: south })
    lee = sam.send(Server.people.list()).first_where(it => it.name == "Lee") else never
    seen = seen_by(sam)
    replies = simulate(only: [], () => tasks.map_index(3, at => match at {
      0 => sam.post_call(Server.review.approve(seen))
      else => sam.post_call(Server.people.rename(lee.id, Edit.of("Lee", "Lee {at}")))
    }))

    // One rename is refused, since it began from a name that the other has changed.
    expect replies[0].status() == 200 and replies.count(reply => reply.status() == 200) == 2
    name = name_of(author)
    match author.send(Server.history.list(none)).entries.map(it => it.deed) {
      [:approval(approval), :rename(rename), _] =>
        expect (approval.author, rename.new_name) == (name, name)
      [:rename(rename), :approval(approval), _] =>
        expect (approval.author, rename.new_name) == ("Lee", name)
      else => panic("there should be one new entry of each kind")
    }
  })
}
