import server/scenarios { anonymous }
import ./account { joined }
import ./main { play }

test "the playbook starts empty, and is closed to visitors" with scenarios {
  play(() => {
    expect joined("ann").send(Server.playbook.clauses()).is_empty()
    expect anonymous().send(Server.playbook.clauses()) fails e and e.kind is :signed_out
  })
}
