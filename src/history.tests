import calls { Edit, Seen }
import test_tabs { css }
import server/scenarios
import ../share/choice { Label }
import ../share/rule { Rule, Wording }
import ./account
import ./arena { lot_c, set_up_arena }
import ./drafts { Writing }
import ./lists
import ./main { play }
import ./stadium { approve_newest, attendant, leader, north, propose, publish, set_up_lists, south }

with scenarios, test_tabs

test "the history keeps each approval in the words that it had then" {
  play(() => {
    (sam, lee) = (set_up_lists(), leader("lee"))
    first = Writing { wording: Wording { lot: north } }
    second = Writing { wording: Wording { lot: south }, reason: "Paving" }
    publish(sam, first.wording)
    _ = lee.send(Server.drafts.reword(1, Edit.of(first, second)))
    approve_newest(sam)
    _ = sam.send(
      Server.lists.relabel(south, Edit.of(Label { name: "South" }, Label { name: "River" }))
    )
    lee.send(Server.drafts.retire(Seen.of(Rule { number: 1, wording: second.wording }), ""))
    approve_newest(sam)

    (tab, anyone) = (lee.open_tab("/history"), "Any pass Any vehicle Any event")
    expect tab.texts(css(".history li > div > b"))
      == ["Rule 1 retired", "Rule 1 changed", "Rule 1 added"]
    expect tab.texts(css(".what")) == [
      "Before {anyone} → River After Out of the book Written by lee, approved by Supervisor.",
      "Before {anyone} → North After {anyone} → South Written by lee, approved by Supervisor. Why: Paving",
      "{anyone} → North Written by Supervisor, approved by Supervisor.",
    ]
    expect attendant("ada").send(Server.history.list(none)) fails e and e.kind is :forbidden
  })
}

test "the second page starts where the first one ends" {
  play(() => {
    sam = set_up_lists()
    var current = Writing { wording: Wording { lot: north, note: "1" } }
    publish(sam, current.wording)
    for version in 2..=27 {
      next = Writing { wording: Wording { lot: north, note: "{version}" } }
      current = sam.send(Server.drafts.reword(1, Edit.of(current, next)))
      approve_newest(sam)
    }

    tab = sam.open_tab("/history")
    expect tab.texts(css("dd:last-child .note")) == List.filled_by(25, at => "“{27 - at}”")
    tab.click("Older")
    expect tab.texts(css(".note")) == ["“1”", "“2”", "“1”"]  // before, after, and the first
  })
}

type Word = alpha | beta | gamma
type Step = rename_self(by_sam: Bool, to: Word) | rename_lot(to: Word) | approve(by_sam: Bool)
type Steps = List<Step> where it.size <= 10

test "an entry goes on saying what it said, whatever is done afterward" (steps: Steps) {
  set_time_limit(3m)
  play(() => {
    crew = set_up_arena()
    var earlier = crew.lee.send(Server.history.list(none)).entries
    for at, step in steps {
      book = crew.sam.send(Server.drafts.workbook())
      match step {
        :rename_self(by_sam, to) => {
          member = if by_sam { crew.sam } else { crew.lee }
          name = member.send(Server.account.me()).name
          _ = member.post_call(Server.account.rename(Edit.of(name, to.name)))
        }
        :rename_lot(to) => {
          _ = crew.sam.send(Server.lists.relabel(lot_c, Edit.of(book.label(lot_c), Label {
            name: to.name,
          })))
        }
        :approve(by_sam) => {
          was = Writing { wording: book.rules[0].wording }
          now = Writing { wording: Wording { ..was.wording, note: "Step {at}" } }
          _ = (if by_sam { crew.sam } else { crew.lee }).send(
            Server.drafts.reword(1, Edit.of(was, now))
          )
          approve_newest(crew.sam)
        }
      }

      entries = crew.lee.send(Server.history.list(none)).entries
      expect entries[entries.size - earlier.size..] == earlier
      earlier = entries
    }
  })
}
