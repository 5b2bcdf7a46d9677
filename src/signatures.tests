import test_tabs { css }
import server/scenarios
import ./helpers/accounts { invited, rename }
import ./helpers/answering { answer }
import ./helpers/contests { gust_series }
import ./helpers/days { march, wait_until }
import ./helpers/leading { call_off, finish_first, score }
import ./main { play }
import ./series

test "each decision shows who made it, by their current name, and when" with scenarios, test_tabs {
  play(() => {
    ((admin, ann, _, _), (lee, _)) = (gust_series(), invited("lee", :lead))
    answer(ann, 1, 30, 40)
    wait_until(march(2) + 1h)
    score(admin, 1, 40)
    wait_until(march(2) + 2h)
    score(lee, 1, 44)
    lee.send(Server.series.stop(1))
    for number in 2..=4 { call_off(lee, number) }
    finish_first(lee)
    rename(lee, "Lee K")

    tab = ann.open_tab("/questions/1")
    expect tab.texts(css(".reading-log li")) == [
      "Recorded as 40 kt by Admin, Mar 2, 1:00 AM",
      "Corrected to 44 kt by Lee K, Mar 2, 2:00 AM",
    ]
    tab.visit("/questions/2")
    expect tab.is_visible("Called off by Lee K, Mar 2, 2:00 AM")
    tab.visit("/series?season=1")
    expect tab.is_visible("Stopped by Lee K, Mar 2, 2027, 2:00 AM")
    tab.visit("/standings?season=1")
    expect tab.is_visible("Finished by Lee K, Mar 2, 2027, 2:00 AM")
  })
}
