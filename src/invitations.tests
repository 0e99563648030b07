// What becomes of an invitation when its sender leaves, or is given another role.
import random { Rng }
import tasks
import test_tabs { css }
import server/scenarios { TestClient, anonymous, checkpoint, wait }
import ./account
import ./helpers/accounts { id_of, invited, mailed_code, signed_in }
import ./helpers/drawing { pick }
import ./main { play }
import ./people
import ./reset
import ./roles { Role }

with scenarios

// Returns the code in the link that's mailed to them.
fn invite(sender: TestClient, name: Str, role: Role) -> Text {
  since = checkpoint()
  sender.send(Server.people.invite(name, "{name}@example.com", role))
  mailed_code(name, since)
}

// Follows a link, and returns whether it let them in.
fn accept(name: Str, code: Str) -> Bool {
  _ = anonymous().post_call(Server.reset.set_password(code, "a-password"))
  anonymous().post_call(Server.account.sign_in("{name}@example.com", "a-password")).status() < 300
}

fn names_listed(staff: TestClient) -> List<Text> {
  staff.send(Server.people.list()).map(it => it.name)
}

test "a disabled admin's invitations end for good, and nobody else's do" {
  play(() => {
    (admin, (ugo, ugo_id), (tea, _)) =
      (signed_in("admin"), invited("ugo", :admin), invited("tea", :telemetry))
    xenos = invite(ugo, "xeno", :admin)
    expect accept("yara", invite(ugo, "yara", :engineer))
    zoes = invite(tea, "zoe", :engineer)

    for is_disabled in [true, false] {
      admin.send(Server.people.set_disabled(ugo_id, is_disabled))
      expect not accept("xeno", xenos)
      expect names_listed(admin) == ["Admin", "ugo", "tea", "yara", "zoe"]

      wait(11m)  // Until then, no second link would be mailed to anyone.
      since = checkpoint()
      anonymous().send(Server.reset.send_link("xeno@example.com"))
      wait(1m)  // Any mail to him would have gone by then.
      expect since.outgoing_calls("MAIL xeno@example.com").is_empty()
    }

    expect signed_in("yara").send(Server.account.my_name()) == "yara"
    expect accept("zoe", zoes)
    expect accept("xeno", invite(admin, "xeno", :admin))
  })
}

test "a demotion ends the invitations that the new role couldn't send, unless they're sent again" {
  play(() => {
    (admin, (ugo, ugo_id), (tea, _)) =
      (signed_in("admin"), invited("ugo", :admin), invited("tea", :telemetry))
    (xenos, yaras) = (invite(ugo, "xeno", :admin), invite(ugo, "yara", :engineer))
    _ = invite(ugo, "walt", :engineer)

    admin.send(Server.people.set_role(ugo_id, :telemetry))
    expect not accept("xeno", xenos)
    expect names_listed(admin) == ["Admin", "ugo", "tea", "yara", "walt"]

    walts = invite(tea, "walt", :engineer)
    admin.send(Server.people.set_role(ugo_id, :engineer))
    expect not accept("yara", yaras)
    expect names_listed(admin) == ["Admin", "ugo", "tea", "walt"]
    expect accept("walt", walts)
  })
}

test "the People screen names whoever last sent an invitation, until it's accepted" with test_tabs {
  play(() => {
    (admin, (tea, _)) = (signed_in("admin"), invited("tea", :telemetry))
    _ = invite(admin, "zoe", :engineer)
    tab = admin.open_tab("/people")
    expect tab.texts(css(".list small"))
      == ["admin@example.com", "tea@example.com", "zoe@example.com · invited by Admin"]
    zoes = invite(tea, "zoe", :engineer)
    tab.reload()
    expect tab.is_visible("zoe@example.com · invited by tea")
    expect accept("zoe", zoes)
    tab.reload()
    expect tab.is_visible("zoe@example.com")
  })
}

// ## Every order of inviting, joining and leaving
// The model is written from NOTES.md, and calls none of the app's code.

// `code` is the newest that they've been mailed, and `sender` is none once they've accepted.
data Account { role: Role, is_disabled: Bool = false, sender: Text? = none, code: Text = "" }

table roles_invited_by(role: Role) -> List<Role> {
  :engineer  => []
  :telemetry => [:engineer]
  :admin     => [:engineer, :telemetry, :admin]
}

const invitees: List<Text> = ["xeno", "yara", "walt"]

// Someone who may do so sends an invitation, for the first time or again.
fn draw_invitation(edit rng: Rng, edit model: Map<Text, Account>) {
  (sender, name) = (pick(edit rng, model.keys()), pick(edit rng, invitees))
  (from, role) = (copy model[sender], pick(edit rng, Role.all))
  allowed = roles_invited_by(from.role)
  if from.is_disabled or from.sender is not none or not allowed.has(role) { return }
  if model.get(name) is some(was)
      and (was.sender is none or was.is_disabled or not allowed.has(was.role)) {
    return
  }

  model[name] = Account { role, sender, code: invite(signed_in(sender), name, role) }
}

// The first admin gives someone a role, or disables or enables them. They may not have accepted.
fn draw_change(edit rng: Rng, edit model: Map<Text, Account>, admin: TestClient) {
  name = pick(edit rng, model.keys() + ["ugo", "tea"])
  var kept: List<Role> = Role.all
  if rng.below(3) > 0 {
    role = pick(edit rng, Role.all)
    if role == model[name].role { return }
    admin.send(Server.people.set_role(id_of(admin, name), role))
    model[name].role = role
    kept = roles_invited_by(role)
  } else {
    is_disabled = not model[name].is_disabled
    admin.send(Server.people.set_disabled(id_of(admin, name), is_disabled))
    model[name].is_disabled = is_disabled
    if is_disabled {
      model[name].code = ""  // Disabling an invitee ends their link.
      kept = []
    }
  }

  for other, account in copy model {
    if account.sender == name and not kept.has(account.role) {
      expect not accept(other, account.code)
      _ = model.swap_remove(other)
    }
  }
}

fn accept_if_invited(edit model: Map<Text, Account>, name: Str) {
  if edit model.get(name) is some(account) and account.sender is not none and account.code != "" {
    expect accept(name, account.code)
    account.sender = none
  }
}

test "an invitation works until its last sender loses the right to send it" (seed: u32) {
  set_time_limit(2m)
  play(() => {
    var rng = random.new(seed), model = Map<Text, Account>()
    admin = signed_in("admin")
    for name in ["ugo", "tea"] {
      _ = invited(name, :admin)
      model[name] = Account { role: :admin }
    }

    for _ in 0..40 {
      match rng.below(12) {
        0 => accept_if_invited(edit model, pick(edit rng, invitees))
        1..=4 => draw_change(edit rng, edit model, admin)
        else => draw_invitation(edit rng, edit model)
      }

      listed = admin.send(Server.people.list())[1..].sorted_by(it => it.name[..])
      expect listed.all(it => it.is_invited == (it.invited_by is not none))
      expect listed.map(it => (it.name, it.role, it.invited_by))
        == model.keys().sorted().map(it => (copy it, model[it].role, model[it].sender))
    }

    for name in invitees { accept_if_invited(edit model, name) }
  })
}

test "an invitation that's sent just as its sender leaves lets nobody in" {
  play(() => {
    (admin, (ugo, ugo_id)) = (signed_in("admin"), invited("ugo", :admin))
    inviting = Server.people.invite("xeno", "xeno@example.com", :admin)
    leaving =
      each(Server.people.set_disabled(ugo_id, true), Server.people.set_role(ugo_id, :telemetry))
    replies = simulate(only: [], () => tasks.map_index(2, i => {
      if i == 0 { ugo.post_call(inviting) } else { admin.post_call(leaving) }
    }))

    expect replies[1].status() == 200 and names_listed(admin) == ["Admin", "ugo"]
  })
}

test "someone who accepts just as their sender is disabled either stays or is gone" {
  play(() => {
    (admin, (ugo, ugo_id)) = (signed_in("admin"), invited("ugo", :admin))
    accepting = Server.reset.set_password(invite(ugo, "xeno", :admin), "a-password")
    replies = simulate(only: [], () => tasks.map_index(2, i => {
      if i == 0 { return anonymous().post_call(accepting) }
      admin.post_call(Server.people.set_disabled(ugo_id, true))
    }))

    expect replies[1].status() == 200
    expect names_listed(admin).has("xeno") == (replies[0].status() == 200)
  })
}
