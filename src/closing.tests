import server/scenarios { becomes_true, kill, start, wait }
import ./helpers/accounts { signed_in }
import ./helpers/leading { post_gust }
import ./main { play }
import ./questions

test "a question closes at its deadline, and no sooner" with scenarios {
  play(() => {
    lead = signed_in("admin")
    number = post_gust(lead)
    wait(1h - 2s)
    expect lead.send(Server.questions.one(number)).card.stage is :open
    wait(3s)
    expect lead.send(Server.questions.one(number)).card.stage is :closed
  })
}

test "a deadline that passes while the server is down takes effect when it starts" with scenarios {
  play(() => {
    lead = signed_in("admin")
    number = post_gust(lead)
    kill()
    wait(2h)
    start([])
    expect becomes_true(2s, () => lead.send(Server.questions.one(number)).card.stage is :closed)
  })
}
