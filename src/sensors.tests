import test_tabs { open_tab }
import server/scenarios { anonymous }
import ./account { join_by_form }
import ./main { play }

test "a new team has no sensors, and a visitor can't list them" with scenarios, test_tabs {
  play(() => {
    tab = open_tab("/")
    join_by_form(tab, "ann")
    expect tab.is_visible("There are no sensors yet.")
    expect anonymous().send(Server.sensors.list()) fails e and e.kind is :signed_out
  })
}
