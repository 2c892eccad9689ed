// Retiring the first maintainer, by starting the server with a new one.
import server/scenarios { start }
import /src/access { Role }
import ./helpers/faculty {
  contributor, first_maintainer, log_in, logs_in, member, reader, send_login, set_role,
  start_with_first_maintainer, with_server,
}
import ./helpers/routes { state_theorem }

fn rank_of(name: Str) -> Int { send_login("/login", name, "{name} password").int_at("role") }

test "a new first maintainer retires the last, and a start that creates nobody changes nobody"
    with scenarios {
  with_server(() => {
    (mo, max, _) = (first_maintainer(), member("max", "maintainer"), contributor("ann"))
    start_with_first_maintainer("mo2")
    expect mo.get("/theorems").status() == 200
    expect state_theorem(mo, "t", "A").status() == 403 and set_role(mo, "ann", "reader") == 403
    expect set_role(mo, "mo", "maintainer") == 403
    expect set_role(max, "ann", "contributor") == 204

    mo2 = log_in("mo2")
    expect set_role(mo2, "mo", "contributor") == 204 and set_role(mo2, "max", "reader") == 204
    expect state_theorem(mo, "t", "A").status() == 201

    for name in ["mo", "ann", "", "mo2", "ANN"] {
      start(["MAINTAINER_NAME={name}", "MAINTAINER_PASSWORD=another password"])
      expect ["mo", "ann", "max", "mo2"].map(each => rank_of(each)) == [1, 1, 0, 3]
      for other in ["mo", "ann"] { expect set_role(mo2, other, "contributor") == 204 }
    }
  })
}

test "a start that can't create its maintainer retires nobody" with scenarios {
  with_server(() => {
    _ = reader("ann@uni.edu")
    (name, password) = each(("mo2", "short"), ("mo2", ""), ("ann@uni.edu", "another password"))
    start(["MAINTAINER_NAME={name}", "MAINTAINER_PASSWORD={password}"])
    expect rank_of("mo") == 3 and rank_of("ann@uni.edu") == 0 and not logs_in(name, password)
  })
}

test "a retired maintainer who was given a role again keeps it through the next retirement"
    with scenarios {
  with_server(() => {
    role = each(Role.all)
    start_with_first_maintainer("mo2")
    expect set_role(log_in("mo2"), "mo", role.name) == 204
    start_with_first_maintainer("mo3")
    expect ["mo", "mo2", "mo3"].map(name => rank_of(name)) == [role.rank, 0, 3]
    expect set_role(log_in("mo3"), "mo", "reader") == 204
  })
}

test "whatever fails during a retirement, it leaves just one first maintainer" with scenarios {
  set_time_limit(120s)
  with_server(() => {
    simulate(() => start_with_first_maintainer("mo2"))
    start(["MAINTAINER_NAME="])
    if logs_in("mo2", "mo2 password") {
      expect rank_of("mo") == 0 and rank_of("mo2") == 3
    } else {
      expect rank_of("mo") == 3
    }
  })
}
