import server/scenarios { anonymous }
import ./account { joined }
import ./main { play }

test "a new server's book is empty, and only the crew may read it" with scenarios {
  play(() => {
    expect joined("ann").send(Server.answers.approved()).choices.is_empty()
    expect anonymous().send(Server.answers.approved()) fails e and e.kind is :signed_out
  })
}
