// What a visitor sees: the contest in a picture, and the form to sign in.
import icons { Icon }
import ../../share/figures { Figure, Range }
import ../../share/scoring
import ../../share/terms { Terms }
import ../../src/forecasts { Answer }
import ../../src/questions { Entry, Player }
import ./range_chart { RangeChart }
import ./rules_card { Rules }
import ./sign_in { SignInForm }

const example_terms = Terms { title: "Strongest gust", unit: "kt", lowest: 0, highest: 120 }
const example_reading: Figure = 38

pub view Welcome() {
  <main class="welcome">
    <hgroup>
      <p class="eyebrow"><Icon name={icons.tornado}/>"A practice contest for forecasters"</p>
      <h1>"Narrowest Forecast Wins"</h1>
      <p>"Give a range for tomorrow's reading. Pay for its width, and pay more for a miss."</p>
    </hgroup>
    <SignInForm/>
    <div class="card stack example">
      <h2>"For example, tomorrow's strongest gust"</h2>
      <RangeChart entries={example_entries()} terms={example_terms} reading={example_reading}/>
      <Rules/>
    </div>
  </main>
}

fn example_entries() -> List<Entry> {
  names = ["Sharp", "Cautious", "Bold", "Absent"]
  ranges: List<Range?> = [
    Range { low: 33, high: 41 },
    Range { low: 25, high: 48 },
    Range { low: 31, high: 35 },
    none,
  ]

  costs = scoring.charges(ranges, example_reading, example_terms.multiple)
  List.filled_by(names.size, i => Entry {
    player: Player { id: names[i], name: names[i], is_you: false },
    has_answered: ranges[i] is not none,
    answer: ranges[i].map(range => Answer { range }),
    cost: costs[i],
  })
}
