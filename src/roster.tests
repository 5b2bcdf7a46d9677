import tasks
import server/scenarios { TestClient, checkpoint }
import ../share/joining { anyone_may_join }
import ./helpers/accounts { id_of, invited, joined, mailed_code, post_join, signed_in, try_to_join }
import ./helpers/answering { answer }
import ./helpers/leading { post_gust }
import ./main { play }
import ./people
import ./questions

// Who is expected to answer the first question.
fn playing(viewer: TestClient) -> List<Text> {
  viewer.send(Server.questions.one(1)).entries.map(entry => entry.player.name)
}

test "forecasters play from when they join or are invited, and leads don't" with scenarios {
  play(() => {
    admin = signed_in("admin")
    _ = post_gust(admin)
    expect playing(admin).is_empty()
    _ = (joined("bo"), invited("ann"), invited("lee", :lead))
    expect playing(admin) == ["ann", "bo"]
  })
}

test "the roster follows a change of role, and an account that's disabled" with scenarios {
  play(() => {
    (admin, (_, ann_id)) = (signed_in("admin"), invited("ann"))
    _ = post_gust(admin)
    admin.send(Server.people.set_role(ann_id, :lead))
    expect playing(admin).is_empty()
    admin.send(Server.people.set_role(ann_id, :forecaster))
    expect playing(admin) == ["ann"]
    admin.send(Server.people.set_disabled(ann_id, true))
    expect playing(admin).is_empty()
    admin.send(Server.people.set_disabled(ann_id, false))
    expect playing(admin) == ["ann"]
  })
}

test "someone whose invitation is withdrawn leaves the roster" with scenarios {
  play(() => {
    admin = signed_in("admin")
    _ = post_gust(admin)
    admin.send(Server.people.invite("cy", "cy@example.com", :forecaster))
    expect playing(admin) == ["cy"]
    admin.send(Server.people.withdraw(id_of(admin, "cy")))
    expect playing(admin).is_empty()
  })
}

test "someone who has played stays on the roster" with scenarios {
  play(() => {
    (admin, (ann, ann_id), (bo, bo_id)) = (signed_in("admin"), invited("ann"), invited("bo"))
    number = post_gust(admin)
    answer(ann, number, 30, 40)
    answer(bo, number, 30, 40)
    admin.send(Server.people.set_role(ann_id, :lead))
    admin.send(Server.people.set_disabled(bo_id, true))
    expect playing(admin) == ["ann", "bo"]
  })
}

// Returns the admin, once there's a question and just one place is left.
fn nearly_full() -> TestClient {
  admin = signed_in("admin")
  _ = post_gust(admin)
  for i in 0..99 {
    admin.send(Server.people.invite("p{i}", "p{i}@example.com", :forecaster))
  }

  admin
}

test "a stranger can't keep adding players, though a lead can" with scenarios {
  if not anyone_may_join { return }
  play(() => {
    admin = nearly_full()
    refused = List.filled_by(3, i => try_to_join("eve+{i}").contains("This season is full"))
    expect refused == [false, true, true] and playing(admin).size == 100

    // Disabling someone who hasn't played frees their place.
    admin.send(Server.people.set_disabled(id_of(admin, "eve+0"), true))
    _ = (joined("ann"), invited("bo"))
    expect playing(admin).size == 101
  })
}

test "of several who have their codes, just one gets the last place" with scenarios {
  if not anyone_may_join { return }
  play(() => {
    (admin, names, since) = (nearly_full(), ["ann", "bo", "cy"], checkpoint())
    for name in names { _ = post_join(name, none) }
    codes = names.map(name => mailed_code(name, since))
    replies = tasks.map_index(3, i => post_join(names[i], codes[i]))
    expect replies.count(reply => reply.contains("This season is full")) == 2
    expect playing(admin).size == 100 and admin.send(Server.people.list()).size == 101
  })
}
