import tasks
import server/scenarios { TestClient, wait }
import ../share/figures { Amount }
import ./account { joined, signed_in }
import ./forecasts { answer }
import ./main { play }
import ./people { invited }
import ./posting { post_gust }
import ./questions

// Records or corrects the reading, from a screen that's up to date.
pub fn score(lead: TestClient, number: Int, reading: Figure) {
  stage = lead.send(Server.questions.one(number)).stage
  lead.send(Server.readings.record(number, Seen.of(stage), reading))
}

fn costs(viewer: TestClient, number: Int) -> List<Amount> {
  viewer.send(Server.questions.one(number)).entries.filter_map(entry => entry.cost)
}

test "a reading charges everyone, and a correction charges them afresh" with scenarios {
  play(() => {
    (lead, ann, bo, cy) = (signed_in("admin"), joined("ann"), joined("bo"), joined("cy"))
    number = post_gust(lead)
    answer(ann, number, 30, 40)
    answer(bo, number, 42, 45)
    wait(61m)
    expect costs(cy, number).is_empty()
    score(lead, number, 40)
    expect costs(cy, number) == [10, 23, 23]
    score(lead, number, 44.5)
    score(lead, number, 44.5)
    expect costs(cy, number) == [55, 3, 55]
    expect cy.send(Server.questions.one(number)).readings.map(it => it.value) == [40, 44.5]
  })
}

test "only a lead records a reading, and only after the deadline" with scenarios {
  play(() => {
    (lead, ann) = (signed_in("admin"), joined("ann"))
    number = post_gust(lead)
    expect score(lead, number, 40) fails e and e.message.contains("until the deadline has passed")
    wait(61m)
    expect score(ann, number, 40) fails e and e.kind is :forbidden

    // The weather doesn't keep to the question's limits.
    score(lead, number, 135)
  })
}

test "a forecaster who is made a lead can't score a question that they answered" with scenarios {
  play(() => {
    (admin, (ann, ann_id)) = (signed_in("admin"), invited("ann"))
    (answered, skipped) = (post_gust(admin), post_gust(admin))
    answer(ann, answered, 30, 40)
    admin.send(Server.people.set_role(ann_id, :lead))
    wait(61m)
    expect not ann.send(Server.questions.one(answered)).may_judge
    expect score(ann, answered, 35) fails e and e.message.contains("another lead")
    score(ann, skipped, 35)
  })
}

test "of two leads who record at once, one is told of the other's reading" with scenarios {
  play(() => {
    leads = [signed_in("admin"), invited("lee", :lead).0]
    number = post_gust(leads[0])
    wait(61m)
    simulate(only: [], () => {
      replies = tasks.map_index(2, i => {
        leads[i].post_call(Server.readings.record(number, Seen.of(Stage.closed), Amount.units(i)))
      })

      expect replies.count(reply => reply.status() == 200) == 1
      expect replies.count(reply => reply.contains("Another reading has just been recorded")) == 1
      expect leads[0].send(Server.questions.one(number)).readings.size == 1
    })
  })
}
