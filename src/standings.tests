import random
import test_tabs { BrowserTab, css }
import server/scenarios { wait }
import ../share/figures { Amount, Figure }
import ./helpers/accounts { joined, signed_in }
import ./helpers/answering { answer }
import ./helpers/contests { play_round, short_season }
import ./helpers/leading { call_off, post_gust, score }
import ./helpers/looking { places }
import ./main { play }

test "the lowest total ranks first, and equal totals share a rank" with scenarios {
  play(() => {
    (lead, _) = short_season()
    expect places(lead) == ["1 bo 45", "2 ann 64", "2 cy 64"]
    expect lead.send(Server.standings.table(none)).rows.map(row => row.tally) == [
      Tally { total: 45, for_width: 10, for_misses: 35, inside: 1, above: 1, below: 1 },
      Tally { total: 64, for_width: 34, for_misses: 30, inside: 2, above: 1 },
      Tally { total: 64, for_width: 21, for_skips: 43, inside: 1, skipped: 2 },
    ]
  })
}

test "someone who joins late pays for the questions that they missed" with scenarios {
  play(() => {
    _ = short_season()
    expect places(joined("di")) == ["1 bo 45", "2 ann 64", "2 cy 64", "4 di 77"]
  })
}

test "a question counts only while it's scored, at its latest reading" with scenarios {
  play(() => {
    (lead, players) = short_season()
    answer(players[1], post_gust(lead), 0, 120)
    wait(61m)
    answer(players[1], post_gust(lead), 0, 120)
    expect places(lead) == ["1 bo 45", "2 ann 64", "2 cy 64"]
    call_off(lead, 2)
    expect places(lead) == ["1 ann 30", "2 bo 43", "2 cy 43"]
    score(lead, 3, 45)
    expect places(lead) == ["1 bo 28", "2 ann 30", "3 cy 43"]
  })
}

test "ranks are followed in the order that questions were scored" with scenarios {
  play(() => {
    (lead, ann, bo) = (signed_in("admin"), joined("ann"), joined("bo"))
    slow = post_gust(lead)
    answer(ann, slow, 0, 50)
    answer(bo, slow, 20, 30)
    play_round(lead, [ann, bo], [(20, 25), (20, 30)], 22)
    score(lead, slow, 25)
    expect places(lead) == ["1 bo 20", "2 ann 55"]
    standings = lead.send(Server.standings.table(none))
    expect standings.recent_questions == [2, 1]
    expect standings.rows.map(row => row.recent_ranks) == [[2, 1], [1, 2]]
  })
}

// The brief's rule, written again without the app's scoring.
fn model_cost(range: (Int, Int), reading: Int) -> Int {
  (low, high) = range
  high - low + 10 * ((low - reading).clamp(0, 99) + (reading - high).clamp(0, 99))
}

fn whole(number: Int) -> Figure { Amount.units(100 * number) }

fn model_add(edit tally: Tally, range: (Int, Int)?, reading: Int, cost: Int) {
  tally.total += whole(cost)
  if range is some((low, high)) {
    tally.for_width += whole(high - low)
    tally.for_misses += whole(cost - (high - low))
    if low <= reading <= high { tally.inside += 1 }
    if reading > high { tally.above += 1 }
    if reading < low { tally.below += 1 }
  } else {
    tally.for_skips += whole(cost)
    tally.skipped += 1
  }
}

// The figures are small, so that there are many ties, and readings on an end.
test "a random season's standings match a plain model" with scenarios {
  seed = each(1..=3)
  play(() => {
    (lead, names) = (signed_in("admin"), ["ann", "bo", "cy", "di"])
    players = names.map(name => joined(name))
    var rng = random.new(seed), totals = [0; 4]
    var tallies = List.filled(4, Tally {}), ranks = List.filled(4, List<Int>())
    for _ in 0..12 {
      reading = rng.below(5)
      ranges: List<(Int, Int)?> = List.filled_by(4, _ => {
        low = rng.below(4)
        if rng.below(3) == 0 { none } else { (low, low + rng.below(3)) }
      })

      costs = ranges.map(range => range.map(it => model_cost(it, reading)))
      worst = costs.filter_map(cost => cost).max() else 0
      for i, cost in costs { totals[i] += cost else worst }
      for i, range in ranges {
        model_add(edit tallies[i], range, reading, costs[i] else worst)
        ranks[i].push(1 + (totals.sorted().find(totals[i]) else never))
      }

      entered = ranges.map(range => range.map(((low, high)) => (whole(low), whole(high))))
      play_round(lead, players, entered, whole(reading))
    }

    in_order = totals.sorted()
    expected =
      List.filled_by(4, i => "{1 + (in_order.find(totals[i]) else never)} {names[i]} {totals[i]}")
    expect places(lead) == expected.sorted()
    standings = lead.send(Server.standings.table(none))
    expect standings.recent_questions == [3, 4, 5, 6, 7, 8, 9, 10, 11, 12]
    by_name = standings.rows.sorted_by(row => row.player.name[..])
    expect by_name.map(row => row.tally) == tallies
    for i, row in by_name { expect row.recent_ranks == ranks[i][2..] }
  })
}

// ## Through the page

test "the standings show each total, and draw what it was paid for" with scenarios, test_tabs {
  play(() => {
    (_, players) = short_season()
    tab = players[2].open_tab("/")
    tab.click("Standings")
    expect tab.is_visible("The lowest total wins. 3 questions scored.")

    // Before the last question, Ann and Cy were level too.
    expect tab.texts(css("tbody tr"))
      == ["1 b bo 45 – 1 of 3 0", "2 a ann 64 +19 2 of 3 0", "2 c cy (you) 64 +19 1 of 1 2"]

    room = tab.bounding_boxes(css(".breakdown"))[0].width
    parts =
      tab.bounding_boxes(css(".breakdown i")).map(box => (64.0 * box.width / room).to_fixed(0))
    expect parts.filter(part => part != "0") == ["10", "35", "34", "30", "21", "43"]
    expect tab.name_of(css("tr:has(.yours) .breakdown")) == "Width 21, misses 0, skips 43"

    expect tab.texts(css(".race li")) == ["bo", "ann", "cy (you)"]
    expect tab.texts(css(".race .axis span")) == ["Q1", "Q2", "Q3"]
    expect tab.attribute(css(".race polyline:nth-of-type(2)"), "points") == "0,1 1,2 2,2 2.4,2"
    expect tab.attribute(css(".race polyline.yours"), "points") == "0,2 1,2 2,2 2.4,3"
  })
}

test "the standings follow a corrected reading, and mark who has moved" with scenarios, test_tabs {
  play(() => {
    (lead, ann, bo) = (signed_in("admin"), joined("ann"), joined("bo"))
    play_round(lead, [ann, bo], [(20, 25), (20, 30)], 22)
    play_round(lead, [ann, bo], [(24, 26), (20, 30)], 25)
    tab = ann.open_tab("/standings")
    expect tab.texts(css(".place")) == ["1", "2"]
    score(lead, 2, 30)
    wait(3s)
    expect tab.texts(css(".place")) == ["1 ▲1", "2 ▼1"]
    expect tab.texts(css(".person > :last-child")) == ["bo", "ann (you)"]
  })
}

test "a name on the rank chart picks out its line when it has the focus" with scenarios, test_tabs {
  play(() => {
    tab = short_season().0.open_tab("/standings")
    tab.focus(css("tbody tr:last-child a"))
    tab.press("tab")
    expect tab.count(css(".race .pointed-at")) == 1
    expect tab.attribute(css(".race .pointed-at"), "points") == "0,2 1,1 2,1 2.4,1"
  })
}

fn picked_lines(tab: BrowserTab) -> List<Text> {
  if tab.count(css(".pointed-at")) == 0 { return [] }
  [tab.attribute(css(".pointed-at"), "points") else ""]
}

test "Tab picks out every line that the pointer can" with scenarios, test_tabs {
  play(() => {
    (_, players) = short_season()
    (mouse, keyboard) = (players[0].open_tab("/standings"), players[0].open_tab("/standings"))
    var by_pointer = List<Text>(), by_keys = List<Text>()
    for row in 1..=mouse.count(css(".race li")) {
      mouse.hover(css(".race li:nth-child({row})"))
      by_pointer.extend(picked_lines(mouse))
    }

    for _ in 0..keyboard.count(css("a, button, [tabindex]")) {
      keyboard.press("tab")
      for line in picked_lines(keyboard) {
        if not by_keys.has(line) { by_keys.push(line) }
      }
    }

    expect by_pointer.size == 3 and by_keys == by_pointer
  })
}
