// What's left on show when a question is called off.
import server/scenarios
import ./forecasts { ranges_seen }
import ./main { play }
import ./readings { scrap }
import ./standings { two_rounds }

test "calling off a scored question leaves its ranges on show" with scenarios {
  play(() => {
    (admin, _, bo, _) = two_rounds()
    scrap(admin, 2)
    expect ranges_seen(bo, 2) == ["20 to 24", "10 to 30", "none"]
  })
}
