// What's left on show when a question is called off.
import test_tabs { css }
import server/scenarios { TestClient, kill, start, wait }
import ./helpers/accounts { invited }
import ./helpers/answering { answer }
import ./helpers/contests { two_rounds }
import ./helpers/leading { call_off, finish_first, post_gust, score }
import ./helpers/looking { places, ranges_seen }
import ./main { play }

fn restart() {
  kill()
  start([])
}

test "calling off a scored question leaves its ranges on show" with scenarios {
  play(() => {
    (admin, _, bo, _) = two_rounds()
    call_off(admin, 2)
    expect ranges_seen(bo, 2) == ["20 to 24", "10 to 30", "none"]
  })
}

test "it shows who did it and every reading, and charges nobody" with scenarios, test_tabs {
  play(() => {
    (admin, _, bo, _) = two_rounds()
    score(invited("lee", :lead).0, 2, 30)
    wait(10m)
    office = admin.open_tab("/questions/2")
    office.click("Call off")
    office.type("Reason", "Faulty mast")
    office.click("Call it off")
    expect office.count(css("main button")) == 0
    if each(false, true) { restart() }

    tab = bo.open_tab("/questions/2")
    expect tab.texts(css(".card hgroup > *"))
      == ["Called off, so nobody pays", "Faulty mast", "Called off by Admin, Mar 1, 11:12 AM"]
    expect tab.texts(css(".reading-log li")) == [
      "Recorded as 22 kt by Admin, Mar 1, 11:02 AM",
      "Corrected to 30 kt by lee, Mar 1, 11:02 AM",
    ]
    expect tab.texts(css("li.chart-row"))
      == ["Bo (you) 10 to 30 kt", "Ann 20 to 24 kt", "Cy Skipped"]
    expect tab.texts(css(".chart-head")) == ["30 kt"] and tab.count(css(".best")) == 0
    expect tab.is_visible("The ridge holds")
    expect places(bo) == ["1 Cy 5", "2 Ann 10", "3 Bo 20"]
    tab.visit("/results")
    expect tab.texts(css("tbody tr")).first() == "Strongest gust Mar 1, 2027 Called off"
  })
}

// What the viewer's screen says of question 3.
fn third_as_seen_by(viewer: TestClient) -> List<Text> {
  tab = viewer.open_tab("/questions/3")
  seen = tab.texts(css(".remark, .called-off-by, .who"))
  tab.close()
  seen
}

test "ranges that were sealed stay sealed for good" with scenarios, test_tabs {
  play(() => {
    (admin, ann, bo, _) = two_rounds()
    answer(ann, post_gust(admin), 50, 60, reasoning: "A squall line")
    call_off(admin, 3)
    for step in ["at once", "past its deadline", "restarted", "finished"] {
      match step {
        "past its deadline" => wait(61m)
        "restarted" => restart()
        "finished" => finish_first(admin)
        else => {}
      }

      for viewer in [copy bo, copy admin] {
        expect third_as_seen_by(viewer)
          == ["The mast blew down", "Called off by Admin, Mar 1, 11:02 AM"]
        expect ranges_seen(viewer, 3) == ["hidden", "none", "none"]
      }
    }
  })
}

test "ranges that were awaiting a reading stay on show" with scenarios, test_tabs {
  play(() => {
    (admin, ann, bo, _) = two_rounds()
    answer(ann, post_gust(admin), 50, 60, reasoning: "A squall line")
    wait(61m)
    call_off(admin, 3)
    finish_first(admin)
    for viewer in [bo, admin] {
      expect third_as_seen_by(viewer).filter(line => not line.ends_with("Skipped")) == [
        "The mast blew down",
        "Called off by Admin, Mar 1, 12:03 PM",
        "Ann 50 to 60 kt",
        "A squall line",
      ]
    }
  })
}
