// How the ranks have changed over the last few questions, with a line for each player.
import ../../src/standings { Standing }
import ./naming { PlayerName }
import ./wording

// `numbers` are those questions', in the order of each row's `recent_ranks`.
pub view RaceChart(rows: List<Standing>, numbers: List<Int>) {
  var pointed_at = ""

  <figure class="race">
    <svg
      viewBox="0 0.5 {numbers.size - 1}.4 {rows.size}"
      preserveAspectRatio="none"
      role="img"
      aria-label="Ranks after each of the last {numbers.size} questions"
    >
      for step, _ in numbers key step {
        <line x1={step} x2={step} y1="0" y2={rows.size + 1}/>
      }
      for i, row in rows key row.player.id {
        <polyline
          points={points(row.recent_ranks, name_row: i + 1)}
          class.yours={row.player.is_you}
          class.pointed-at={row.player.id == @pointed_at}
        />
      }
    </svg>
    <ol>
      for row in rows key row.player.id {
        <li
          class.yours={row.player.is_you}
          on.pointerenter={@pointed_at = row.player.id}
          on.pointerleave={@pointed_at = ""}
        >
          <button
            class="link"
            aria-label="Pick out the line for {wording.spoken_name(row.player)}"
            on.click={@pointed_at = row.player.id}
            on.focus={@pointed_at = row.player.id}
            on.blur={@pointed_at = ""}
          >
            <PlayerName player={row.player}/>
          </button>
        </li>
      }
    </ol>
    <div class="axis" aria-hidden="true">
      for step, number in numbers key number {
        <span style.left="{100.0 * F64(step) / (F64(numbers.size) - 0.6)}%">"Q{number}"</span>
      }
    </div>
  </figure>
}

// A line goes on past the last question to its name, since tied players' names are on two rows.
fn points(ranks: [Int], name_row: Int) -> Text {
  steps = List.filled_by(ranks.size, step => "{step},{ranks[step]}")
  "{steps.join(" ")} {ranks.size - 1}.4,{name_row}"
}
