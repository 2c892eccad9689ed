// Giving members their roles, and listing those who have one.
import server/scenarios { anonymous }
import /src/access { Role }
import ./helpers/faculty {
  first_maintainer, log_in, member, reader, set_role, staff, start_with_first_maintainer,
  with_server,
}
import ./helpers/routes { state_theorem }

test "a member may contribute only while a maintainer allows it" with scenarios {
  with_server(() => {
    (ann, max) = (reader("ann"), member("max", "maintainer"))
    expect state_theorem(anonymous(), "one", "A -> A").status() == 401
    expect state_theorem(ann, "one", "A -> A").status() == 403

    expect set_role(max, "ann", "contributor") == 204
    expect state_theorem(ann, "one", "A -> A").status() == 201
    expect set_role(ann, "ann", "maintainer") == 403

    expect set_role(max, "ann", "reader") == 204
    expect state_theorem(ann, "two", "A -> A").status() == 403
    expect set_role(max, "nobody", "reader") == 404
  })
}

test "a member whose name looks like an email address can be given a role" with scenarios {
  with_server(() => {
    name = each("ann@uni.edu", "ann@logic")
    ann = reader(name)
    expect set_role(first_maintainer(), name, "contributor") == 204
    expect state_theorem(ann, "one", "A -> A").status() == 201

    expect set_role(first_maintainer(), name, "reader") == 204
    expect state_theorem(ann, "two", "A -> A").status() == 403
  })
}

test "only the first maintainer can demote a maintainer" with scenarios {
  with_server(() => {
    (meg, _) = (member("meg", "maintainer"), member("max", "maintainer"))
    for name in ["max", "meg", "mo"] { expect set_role(meg, name, "reader") == 403 }
    expect set_role(first_maintainer(), "max", "reader") == 204
  })
}

test "a maintainer can find whom a thief let in, before a retirement and after" with scenarios {
  with_server(() => {
    (mo, pal, rea, ann) = (first_maintainer(), reader("pal"), reader("rea"), reader("ann"))
    expect mo.get("/members").body == `{"members":[{"name":"mo","role":"maintainer"}]}`
    expect set_role(mo, "ann", "contributor") == 204 and set_role(mo, "pal", "maintainer") == 204
    for client in [mo, pal] {
      expect staff(client) == ["mo maintainer", "pal maintainer", "ann contributor"]
    }

    for client in [ann, rea] { expect client.get("/members").status() == 403 }
    expect anonymous().get("/members").status() == 401

    start_with_first_maintainer("mo2")
    mo2 = log_in("mo2")
    expect staff(mo2) == ["pal maintainer", "ann contributor", "mo2 maintainer"]
    expect mo.get("/members").status() == 403

    expect set_role(mo2, "pal", "reader") == 204
    expect staff(mo2) == ["ann contributor", "mo2 maintainer"]
    expect pal.get("/members").status() == 403
  })
}

type RoleChange = give(by: u8, to: u8, role: Role) | retire

// A member's rights are found by using them, so the list can't share a mistake with the test.
test "whoever can edit a proof or give a role is listed, and nobody else" (changes: [RoleChange; 8])
    with scenarios {
  set_time_limit(120s)
  with_server(() => {
    var names: List<Text> = ["mo", "zed", "ann@uni.edu", "pal"]
    var clients = [first_maintainer()] + names[1..].map(name => reader(name))
    var chief = first_maintainer()
    _ = reader("onlooker")
    for change in changes {
      match change {
        :give(by, to, role) => {
          giver = clients.get(by % 8) else chief
          _ = set_role(giver, names[to % names.size], role.name)
        }
        :retire => {
          name = "mo{names.size}"
          start_with_first_maintainer(name)
          chief = log_in(name)
          names.push(name)
          clients.push(chief)
        }
      }
    }

    var able = List<Text>()
    for at, client in clients {
      if set_role(client, "onlooker", "reader") == 204 {
        able.push("{names[at]} maintainer")
      } else if state_theorem(client, "t{at}", "A").status() == 201 {
        able.push("{names[at]} contributor")
      }
    }

    expect staff(chief) == able
  })
}
