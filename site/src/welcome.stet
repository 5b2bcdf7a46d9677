// What a visitor sees: the contest in a picture, and the form to sign in.
import icons { Icon }
import ../../share/figures { Figure, Range }
import ../../share/terms { Terms }
import ../../src/forecasts { Answer }
import ../../src/players { Player }
import ../../src/questions { Entry }
import ./range_chart { RangeChart }
import ./rules_card { Rules }
import ./sheets
import ./sign_in { SignInForm }

const example_terms = Terms { title: "Strongest gust", unit: "kt", lowest: 0, highest: 120 }
const example_reading: Figure = 38

pub view Welcome() {
  <main class="welcome">
    <hgroup>
      <p class="eyebrow"><Icon name={icons.tornado}/>"A practice contest for forecasters"</p>
      <h1>"Narrowest Forecast Wins"</h1>
      <p>"Give a range for tomorrow's reading. Pay for its width, and pay more for a miss."</p>
    </hgroup>
    <SignInForm/>
    <div class="card stack example">
      <h2>"For example, tomorrow's strongest gust"</h2>
      <RangeChart entries={example_entries()} terms={example_terms} reading={example_reading}/>
      <Rules/>
    </div>
  </main>
}

fn example_entries() -> List<Entry> {
  entries = [
    example_entry("Sharp", Range { low: 33, high: 41 }),
    example_entry("Cautious", Range { low: 25, high: 48 }),
    example_entry("Bold", Range { low: 31, high: 35 }),
    example_entry("Absent", none),
  ]

  sheets.charged(entries, example_terms, example_reading)
}

fn example_entry(name: Str, range: Range?) -> Entry {
  Entry {
    player: Player { id: name, name, is_you: false },
    has_answered: range is not none,
    answer: range.map(given => Answer { range: given }),
  }
}
