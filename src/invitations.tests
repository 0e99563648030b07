// What becomes of an invitation when its sender leaves, or is given another role.
import server/scenarios { TestClient, anonymous, checkpoint, wait }
import ./account { mailed_code, signed_in }
import ./main { play }
import ./people { invited }
import ./reset
import ./roles { Role }

with scenarios

// Returns the code in the link that's mailed to them.
fn invite(sender: TestClient, name: Str, role: Role) -> Text {
  since = checkpoint()
  sender.send(Server.people.invite(name, "{name}@example.com", role))
  mailed_code(name, since)
}

// Follows a link, and returns whether it let them in.
fn accept(name: Str, code: Str) -> Bool {
  _ = anonymous().post_call(Server.reset.set_password(code, "a-password"))
  anonymous().post_call(Server.account.sign_in("{name}@example.com", "a-password")).status() < 300
}

fn names_listed(staff: TestClient) -> List<Text> {
  staff.send(Server.people.list()).map(it => it.name)
}

test "a disabled admin's invitations end for good, and nobody else's do" {
  play(() => {
    (admin, (ugo, ugo_id), (tea, _)) =
      (signed_in("admin"), invited("ugo", :admin), invited("tea", :telemetry))
    xenos = invite(ugo, "xeno", :admin)
    expect accept("yara", invite(ugo, "yara", :engineer))
    zoes = invite(tea, "zoe", :engineer)

    for is_disabled in [true, false] {
      admin.send(Server.people.set_disabled(ugo_id, is_disabled))
      expect not accept("xeno", xenos)
      expect names_listed(admin) == ["Admin", "ugo", "tea", "yara", "zoe"]

      wait(11m)  // Until then, no second link would be mailed to anyone.
      since = checkpoint()
      anonymous().send(Server.reset.send_link("xeno@example.com"))
      wait(1m)
      expect since.outgoing_calls("MAIL xeno@example.com").is_empty()
    }

    expect signed_in("yara").send(Server.account.my_name()) == "yara"
    expect accept("zoe", zoes)
    expect accept("xeno", invite(admin, "xeno", :admin))
  })
}

test "a demotion ends the invitations that the new role couldn't send, unless they're sent again" {
  play(() => {
    (admin, (ugo, ugo_id), (tea, _)) =
      (signed_in("admin"), invited("ugo", :admin), invited("tea", :telemetry))
    (xenos, yaras) = (invite(ugo, "xeno", :admin), invite(ugo, "yara", :engineer))
    _ = invite(ugo, "walt", :engineer)

    admin.send(Server.people.set_role(ugo_id, :telemetry))
    expect not accept("xeno", xenos)
    expect names_listed(admin) == ["Admin", "ugo", "tea", "yara", "walt"]

    walts = invite(tea, "walt", :engineer)
    admin.send(Server.people.set_role(ugo_id, :engineer))
    expect not accept("yara", yaras)
    expect names_listed(admin) == ["Admin", "ugo", "tea", "walt"]
    expect accept("walt", walts)
  })
}
