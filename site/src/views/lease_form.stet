// The dialog in which a lease is added or edited.
import calls
import editing { Draft }
import form_state
import icons { Icon }
import widgets/combobox
import widgets/dialog
import ../rules/calendar { Unit }
import ../rules/clause { Precision }
import ../rules/lease_entry { CheckedLease, LeaseEntry, ReviewRow }
import ../state

const usual_indexes: List<Text> = ["CPI", "CPIH", "RPI"]

// A click outside does nothing, since there's a lot here to type again.
pub view LeaseForm(saved: LeaseEntry?, on.save: CheckedLease, on.close) {
  var draft = Draft.of(saved)
  var problem = ""
  live title = if saved is none { "Add a lease" } else { "Edit the lease" }

  // Taking an Edit makes the form ask before it overwrites another tab's change.
  fn save_edit(change: calls.Edit<LeaseEntry>) { save(form_state.typed(change)) }

  fn save(entry: LeaseEntry) {
    checked = entry.checked(state.today) catch found {
      @problem = found.message
      return
    }

    on.save(checked)
    on.close()
  }

  <dialog.AlertDialog class="wide-dialog" aria-label={@title} on.close={on.close()}>
    <form
      edits={edit @draft}
      key="lease"
      on.submit={if saved is none { save(form) } else { save_edit(form) }}
      on.input={@problem = ""}
    >
      <h2>{@title}</h2>
      <TenancyFields draft={edit @draft}/>
      <ClauseFields draft={edit @draft}/>
      <ReviewFields draft={edit @draft}/>
      <footer>
        <p class="danger" role="alert">{@problem}</p>
        <button type="button" on.click={on.close()}>"Cancel"</button>
        <button class="primary">"Save lease"</button>
      </footer>
    </form>
  </dialog.AlertDialog>
}

view TenancyFields(edit draft: Draft<LeaseEntry?>) {
  <div class="fields">
    <label class="half">"Property" <input value={edit @draft.name} autofocus/></label>
    <label class="half">"Tenant (optional)" <input value={edit @draft.tenant}/></label>
    <label class="roomy">
      "Starting rent (£ a month)" <input inputmode="decimal" value={edit @draft.rent}/>
    </label>
    <label>"Start date" <input type="date" value={edit @draft.start}/></label>
    <label>"Last day (optional)" <input type="date" value={edit @draft.last_day}/></label>
  </div>
}

view ClauseFields(edit draft: Draft<LeaseEntry?>) {
  live own_indexes = state.portfolio.indexes.map(it => it.name)

  <h3>"The rent clause"</h3>
  <div class="fields">
    <label>
      "Price index"
      <combobox.Combobox
        text={@draft.index_name.text()}
        options={@own_indexes + usual_indexes.filter(name => not @own_indexes.has(name))}
        on.input={@draft.index_name.set(value)}
        on.pick={@draft.index_name.set(value)}
      >
        view row(name) { {name} }
      </combobox.Combobox>
    </label>
    <label>
      "Index lag (months)"
      <input inputmode="numeric" value={edit @draft.lag}/>
      <small>"With 2, April uses February’s figure."</small>
    </label>
    <label class="roomy">
      "Round its change to"
      <select value={edit @draft.clause.precision}>
        for choice in Precision.all { <option value={choice.name}>{choice.label}</option> }
      </select>
      <small>"Use six if the lease doesn’t say."</small>
    </label>
    <label>
      "Minimum rise (%)"
      <input inputmode="decimal" value={edit @draft.clause.floor}/>
      <small>"Leave blank if the rent can fall."</small>
    </label>
    <label>
      "Maximum rise (%)"
      <input inputmode="decimal" value={edit @draft.clause.cap}/>
      <small>"Leave blank if there’s no cap."</small>
    </label>
    <div class="notice">
      <label>"Notice" <input inputmode="numeric" value={edit @draft.notice.length}/></label>
      <select aria-label="Notice is counted in" value={edit @draft.notice.unit}>
        for unit in Unit.all { <option value={unit.name}>{unit.name}</option> }
      </select>
    </div>
  </div>
  <label>
    <input type="checkbox" checked={edit @draft.clause.carries_excess}/>
    "Any excess over the maximum carries forward to the next review"
  </label>
}

view ReviewFields(edit draft: Draft<LeaseEntry?>) {
  fn add_yearly_reviews() {
    start = @draft.start.value() else return
    latest = @draft.reviews.filter_map(row => row.date.value()).max() else start
    for date in lease_entry.yearly_dates(latest, @draft.last_day.value(), state.today) {
      @draft.reviews.push(Draft.of(ReviewRow { id: state.new_id(), date }))
    }
  }

  <h3>"Reviews"</h3>
  <p class="muted">
    "A rise only counts once its notice has run out, so date each notice that you’ve served."
  </p>
  for i, _row in @draft.reviews {
    <div class="review-row">
      <label>"Review {i + 1}" <input type="date" value={edit @draft.reviews[i].date}/></label>
      <label>
        "Notice {i + 1} served" <input type="date" value={edit @draft.reviews[i].notice_served}/>
      </label>
      <button
        type="button"
        class="ghost icon"
        aria-label="Remove review {i + 1}"
        on.click={_ = @draft.reviews.remove(i)}
      >
        <Icon name={icons.x}/>
      </button>
    </div>
  }
  <div class="row">
    <button type="button" disabled={@draft.start.value() is none} on.click={add_yearly_reviews()}>
      "Add yearly reviews"
    </button>
    <button type="button" class="ghost" on.click={@draft.reviews.add().id.set(state.new_id())}>
      "Add one date"
    </button>
  </div>
}
