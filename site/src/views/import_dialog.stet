import uploads
import widgets/toasts
import ../rules/figure_import { Reading }
import ../rules/portfolio { PriceIndex }
import ../state
import ./entry_dialog { EntryDialog }

pub view ImportDialog(index: PriceIndex, on.close) {
  var text = ""
  live reading = figure_import.parse(@text)

  action open_file(file: File) {
    restart if running

    @text = await Files.read_text(file)
      else return toasts.show("That isn’t a text or CSV file.", kind: :error)
  }

  fn save() {
    state.make(
      :set_figures(index.id, @reading.figures.map((month, figure) => (month, some(figure))))
    )
    on.close()
  }

  <EntryDialog aria-label="Import figures" has_entry={not @text.is_blank()} on.close={on.close()}>
    <form on.submit={save()}>
      <h2>"Import figures for {index.name}"</h2>
      <uploads.DropZone class="stack" on.files={for file in value { open_file(file) }}>
        <label>
          "A month and its figure on each line"
          <textarea
            rows="8"
            placeholder="2024 JAN, 131.5\n2024-02, 132.3"
            style.height="11rem"
            autofocus
            value={edit @text}
          ></textarea>
        </label>
        <uploads.FileButton
          accept=".csv,.txt"
          multiple={false}
          on.files={for file in value { open_file(file) }}
        >
          "Open a CSV file"
        </uploads.FileButton>
      </uploads.DropZone>
      <p role="status">{summary(@reading, index)}</p>
      <footer>
        <button type="button" on.click={on.close()}>"Cancel"</button>
        <button class="primary" disabled={@reading.figures.is_empty()}>"Import"</button>
      </footer>
    </form>
  </EntryDialog>
}

fn summary(reading: Reading, index: PriceIndex) -> Text {
  var text = "Found {reading.figures.size.with_noun("figure", "figures")}."
  replaced = reading.replaces(index.figures)
  if replaced > 0 { text += " That changes {replaced} of yours." }
  if reading.skipped_lines > 0 {
    text += " Skipped {reading.skipped_lines.with_noun("other line", "other lines")}."
  }

  if not reading.disputed.is_empty() {
    text += " Left out {reading.disputed.size.with_noun("month", "months")} with conflicting figures."
  }

  text
}
