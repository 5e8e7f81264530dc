import test_tabs
import server/scenarios { anonymous }
import ./account { joined }
import ./main { play }

test "someone with no case is told how they get one" with scenarios, test_tabs {
  play(() => {
    expect joined("ann").open_tab("/").is_visible("You have no cases yet")
    expect anonymous().send(Server.cases.mine()) fails e and e.kind is :signed_out
  })
}
