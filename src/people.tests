import test_tabs { open_tab }
import server/scenarios { anonymous, checkpoint, wait }
import ./helpers/accounts { id_of, invited, mailed_code, signed_in }
import ./main { play }
import ./people
import ./reset

test "an admin invites a telemetry engineer, demotes them, and disables them"
    with scenarios, test_tabs {
  play(() => {
    (office, since) = (signed_in("admin").open_tab("/account"), checkpoint())
    office.click("People")
    office.type("Their name", "ann")
    office.type("Their email", "ann@example.com")
    office.type("Their role", "telemetry")
    office.click("Invite")
    anonymous().send(Server.reset.set_password(mailed_code("ann", since), "a-password"))

    ann = signed_in("ann")
    expect ann.send(Server.people.list()).size == 2
    office.click("Make ann@example.com engineer")
    expect ann.send(Server.people.list()) fails e and e.kind is :forbidden
    office.click("Disable ann@example.com")
    expect ann.send(Server.people.list()) fails e and e.kind is :signed_out
  })
}

test "a stranger can't join, or get a link by saying that they forgot their password"
    with scenarios {
  play(() => {
    since = checkpoint()
    joining = Server.account.join("eve", "eve@example.com", "a-password", none)
    expect anonymous().send(joining) fails e and e.message == "You need an invitation to join."
    anonymous().send(Server.reset.send_link("eve@example.com"))
    _ = invited("ann")  // This shows that mail is being sent.
    wait(1m)            // Any mail to her would have gone by then.
    expect since.outgoing_calls("MAIL eve@example.com").is_empty()
    expect signed_in("admin").send(Server.people.list()).map(it => it.name).sorted()
      == ["Admin", "ann"]
  })
}

test "an invitation that's withdrawn lets nobody in" with scenarios {
  play(() => {
    (admin, since) = (signed_in("admin"), checkpoint())
    admin.send(Server.people.invite("eve", "eve@example.com", :engineer))
    code = mailed_code("eve", since)
    admin.send(Server.people.withdraw(id_of(admin, "eve")))
    expect anonymous().send(Server.reset.set_password(code, "a-password")) fails e
      and e.kind is :invalid
    expect admin.send(Server.people.list()).map(it => it.name) == ["Admin"]
  })
}

test "staff can't give a role, or change their equals or an admin" with scenarios {
  play(() => {
    ((ann, _), _) = (invited("ann", :telemetry), invited("bo", :telemetry))
    inviting = Server.people.invite("cy", "cy@example.com", :telemetry)
    expect ann.send(inviting) fails e and e.kind is :forbidden
    for person in ann.send(Server.people.list()) {
      expect ann.send(Server.people.set_disabled(person.id, true)) fails e and e.kind is :forbidden
    }
  })
}

test "telemetry can enable an engineer whom an admin disabled, and disable them again"
    with scenarios {
  play(() => {
    ((tea, _), (_, ann_id)) = (invited("tea", :telemetry), invited("ann"))
    signed_in("admin").send(Server.people.set_disabled(ann_id, true))
    tea.send(Server.people.set_disabled(ann_id, false))
    ann = signed_in("ann")
    expect ann.send(Server.account.my_name()) == "ann"
    tea.send(Server.people.set_disabled(ann_id, true))
    expect ann.send(Server.account.my_name()) fails e and e.kind is :signed_out
  })
}

test "an admin can disable another, even the first, but not themselves" with scenarios {
  play(() => {
    ((ann, ann_id), first) = (invited("ann", :admin), signed_in("admin"))
    ann.send(Server.people.set_disabled(id_of(ann, "admin"), true))
    expect first.send(Server.people.list()) fails e and e.kind is :signed_out
    expect ann.send(Server.people.set_disabled(ann_id, true)) fails e and e.kind is :forbidden
  })
}
