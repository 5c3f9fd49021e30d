// Replaces the survey with rows from a spreadsheet or a notebook.
import widgets/dialog
import ../paste/field_notes { read_stations }
import ../project

pub view PasteDialog(on.close) {
  var text = ""
  var problem: Text? = none

  fn submit() {
    survey = read_stations(@text) catch found {
      @problem = found.message
      return
    }

    project.replace_survey(survey)
    on.close()
  }

  <dialog.AlertDialog aria-labelledby="paste-title" on.close={on.close()}>
    <form on.submit={submit()}>
      <h2 id="paste-title">"Paste stations"</h2>
      <label>
        "A line for each station"
        <textarea
          autofocus
          rows="8"
          aria-label="A line for each station"
          placeholder="0   412.10   24   -20\n20   414.30   30   -26   1.6"
          value={edit @text}
          on.input={@problem = none}
        ></textarea>
        <small>
          "Give its distance, ground height, left slope and right slope, and then the depth to any unusable rock, and any new grade. "
          "For a new grade with no rock, leave an empty cell between tabs or commas, as in 60,103,30,-30,,-4."
        </small>
      </label>
      if @problem is some(message) { <p class="alert danger" role="alert">{message}</p> }
      <footer>
        <button type="button" on.click={on.close()}>"Cancel"</button>
        <button class="primary" disabled={@text.is_blank()}>"Replace the stations"</button>
      </footer>
    </form>
  </dialog.AlertDialog>
}
