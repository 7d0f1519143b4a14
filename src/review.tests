// Drafts and approvals, by the calls that anyone could make without the page.
import calls { Edit }
import server/scenarios { TestClient }
import ../share/rule { Rule, Wording }
import ./answers
import ./drafts { Writing }
import ./main { play }
import ./stadium {
  approve_newest, attendant, gold, leader, north, propose, publish, set_up_lists, south,
}

with scenarios

const to_north = Wording { pass: gold, lot: north }
const to_south = Wording { pass: gold, lot: south }
const first_rule = Rule { number: 1, wording: to_north }

fn rules_for(member: TestClient) -> List<Rule> { member.send(Server.answers.approved()).rules }

fn edited(from: Wording, to: Wording) -> Edit<Writing> {
  Edit.of(Writing { wording: from }, Writing { wording: to })
}

test "a rule is added, changed and retired, each only once it's approved" {
  play(() => {
    (sam, lee, ada) = (set_up_lists(), leader("lee"), attendant("ada"))
    _ = propose(lee, to_north)
    expect rules_for(ada) == []
    approve_newest(sam)
    expect rules_for(ada) == [first_rule]

    _ = lee.send(Server.drafts.reword(1, edited(to_north, to_south)))
    expect rules_for(ada) == [first_rule]
    approve_newest(sam)
    changed = Rule { number: 1, wording: to_south }
    expect rules_for(ada) == [changed]

    lee.send(Server.drafts.retire(Seen.of(changed), "Closed"))
    expect rules_for(ada) == [changed]
    approve_newest(sam)
    expect rules_for(ada) == []

    publish(sam, to_north)
    expect rules_for(ada) == [Rule { number: 2, wording: to_north }]
  })
}
