// Choosing which season to look at, and finishing the current one.
import calls
import icons { Icon }
import router
import widgets/dialog
import ../../src/seasons { Scores, Season }
import ./layout { Field }
import ./naming { By }
import ./wording

pub view SeasonPicker(seasons: List<Season>, shown: Season, on.pick: Int) {
  if seasons.size > 1 {
    <select
      class="season-picker"
      aria-label="Season"
      value={shown.number}
      on.change={on.pick(value)}
    >
      for season in seasons {
        <option value={season.number}>{wording.season(season)}</option>
      }
    </select>
  }
}

pub view FinishedBy(season: Season) {
  if season.finished is some(signed) {
    <p class="finished-by">"Finished " <By signed={signed}/></p>
  }
}

pub view FinishButton(scores: Scores) {
  live decision = calls.deciding_on(scores)
  var is_asking = false

  <button on.click={@is_asking = true}><Icon name={icons.flag}/>"Finish the season"</button>
  if @is_asking {
    <dialog.Dialog aria-label="Finish the season?" on.close={@is_asking = false}>
      <form
        on.submit={
          finished = scores.season
          await Server.seasons.finish(@decision.seen, form)
          router.push("/standings?season={finished}")
        }
      >
        <h2>"Finish the season?"</h2>
        <p>
          "Its readings and standings can then never change. The next begins with everyone on 0."
        </p>
        <Field
          label="A name to remember it by"
          name="name"
          placeholder="Quiet season 2027"
          autofocus
          required
        />
        <footer>
          <button type="button" on.click={@is_asking = false}>"Not yet"</button>
          <button class="primary">"Finish it"</button>
        </footer>
      </form>
    </dialog.Dialog>
  }
}
