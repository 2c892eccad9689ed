// Signing in and out, and changing a password.
import tasks
import server/scenarios {
  TestClient, anonymous, as_user, checkpoint, count_writes_containing, start, wait,
}
import ./helpers/faculty {
  before_and_after_crash, change_password, contributor, first_maintainer, log_in, logs_in, member,
  reader, send_login, with_server,
}
import ./helpers/routes { insert, state_theorem }

fn is_signed_in(client: TestClient) -> Bool {
  status = client.get("/theorems").status()
  expect status is 200 | 401
  status == 200
}

test "a member can join and log in by a form, as well as by JSON" with scenarios {
  with_server(() => {
    for path in ["/join", "/login"] {
      reply = anonymous().post(path, "name=ann&password=ann+password", :form)
      expect is_signed_in(as_user("ann").with_login(reply))
    }
  })
}

test "a member who has logged out can't read" with scenarios {
  with_server(() => {
    ann = reader("ann")
    expect ann.get("/theorems").status() == 200
    expect ann.post("/logout", "").status() == 204
    expect ann.get("/theorems").status() == 401
  })
}

test "a new password ends the old one and every earlier token, and keeps the role" with scenarios {
  with_server(() => {
    (joined, bo) = (contributor("ann"), reader("bo"))
    (first, second) = (log_in("ann"), log_in("ann"))
    changed = change_password(first, "ann password", "a new secret")
    expect changed.status() == 200

    ann = as_user("ann").with_login(changed)
    _ = state_theorem(ann, "t", "A -> A")
    before_and_after_crash(() => {
      expect not [joined, first, second].any(client => is_signed_in(client)) and is_signed_in(bo)
      expect not logs_in("ann", "ann password") and logs_in("ann", "a new secret")
      expect insert(ann, "t", "A", "assume").text_at("line.author") == "ann"
    })
  })
}

test "an edit that's still arriving when its token ends isn't saved" with scenarios {
  // If it took long, the library asks for it to be sent again, and only then says why it's refused.
  (duration, status) = each((2s, 401), (10s, 503))
  with_server(() => {
    (ann, thief) = (contributor("ann"), log_in("ann").with_slow_body(duration))
    (stolen, changed) = tasks.all(
      () => state_theorem(thief, "t", "A"),
      () => {
        wait(1s)
        change_password(ann, "ann password", "a new secret")
      },
    )

    expect changed.status() == 200 and stolen.status() == status
    expect state_theorem(thief, "t", "A").status() == 401
    expect first_maintainer().get("/theorems/t").status() == 404
  })
}

test "a repeated request gives a thief no token, and no password is logged or saved"
    with scenarios {
  with_server(() => {
    since = checkpoint()
    ann = reader("ann").with_header("idempotency-key", "change")
    thief = anonymous().with_header("idempotency-key", "login")
    login = "name=ann&password=ann+password"
    expect thief.post("/login", login, :form).status() == 200
    expect change_password(ann, "a wrong guess", "a new secret").status() == 403
    expect change_password(ann, "ann password", "a new secret").status() == 200

    expect change_password(ann, "ann password", "a new secret").status() == 401
    expect thief.post("/login", login, :form).status() == 401
    for password in ["ann password", "a wrong guess", "a new secret"] {
      expect since.places_reached(password).is_empty() and count_writes_containing(password) == 0
    }
  })
}

test "a restart doesn't bring back the password in the settings" with scenarios {
  with_server(() => {
    expect change_password(first_maintainer(), "mo password", "a new secret").status() == 200
    start([])
    expect not logs_in("mo", "mo password") and logs_in("mo", "a new secret")
  })
}

test "a change of password that's refused changes nothing" with scenarios {
  with_server(() => {
    max = member("max", "maintainer")
    for (was, now, status) in [
      ("a wrong guess", "a new secret", 403),
      ("a wrong guess", "a wrong guess", 403),
      ("max password", "short", 400),
      ("max password", "max password", 400),
    ] {
      expect change_password(max, was, now).status() == status
      expect is_signed_in(max) and logs_in("max", "max password")
    }

    expect max.post("/password", `{"new_password":"a new secret"}`).status() == 400
    expect change_password(anonymous(), "max password", "a new secret").status() == 401
    expect not logs_in("max", "a new secret")
  })
}

test "a new password is refused just when joining would refuse it, or it's the old one"
    with scenarios {
  (password, is_fit) = each(
    ("eight ch", true),
    ("seven c", false),
    ("", false),
    ("iloveyou", false),
    ("x".repeat(4_096), true),
    ("x".repeat(4_097), false),
    ("with a \u{0} inside", true),
    ("Zoë Strauß", false),
    (" ZOE\u{308} STRAUSS ", false),
    ("Zoe Strauss", true),
  )

  with_server(() => {
    status = if is_fit { 200 } else { 400 }
    if each(true, false) {
      expect send_login("/join", "Zoë Strauß", password).status() == status
      return
    }

    zoe = as_user("zoe").with_login(send_login("/join", "Zoë Strauß", "café au lait"))
    expect change_password(zoe, "café au lait", "cafe\u{301} au lait").status() == 400
    expect change_password(zoe, "café au lait", password).status() == status
    expect is_signed_in(zoe) != is_fit and logs_in("Zoë Strauß", password) == is_fit
  })
}

test "a thief who logs in or changes the password at the same time doesn't stay in with its owner"
    with scenarios {
  with_server(() => {
    (ann, thief) = (reader("ann"), log_in("ann"))
    replies = simulate(only: [], () => tasks.map_index(3, i => match i {
      0 => change_password(ann, "ann password", "the owner's secret")
      1 => change_password(thief, "ann password", "the thief's secret")
      else => send_login("/login", "ann", "ann password")
    }))

    (owner_won, thief_won) = (replies[0].status() == 200, replies[1].status() == 200)
    expect owner_won != thief_won and not logs_in("ann", "ann password")
    expect logs_in("ann", "the owner's secret") == owner_won
    expect logs_in("ann", "the thief's secret") == thief_won
    expect not is_signed_in(ann) and not is_signed_in(thief)
    for i, reply in replies {
      if reply.status() == 200 {
        expect is_signed_in(anonymous().with_login(reply)) == (i != 2)
      }
    }
  })
}
