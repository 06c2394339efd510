// The dialog in which a lease is added or edited.
import calls
import editing { Draft }
import form_state
import icons { Icon }
import unicode
import widgets/combobox
import ../rules/account { Account }
import ../rules/calendar { Unit }
import ../rules/clause { Precision, Rounding }
import ../rules/lease { MissedReviews }
import ../rules/lease_entry { AsSaved, CheckedLease, LeaseEntry, ReviewRow }
import ../rules/renaming
import ../state
import ./entry_dialog { EntryDialog }

const usual_indexes: List<Text> = ["CPI", "CPIH", "RPI"]

pub view LeaseForm(saved: read Account?, on.save: CheckedLease, on.close) {
  live saved_entry = saved.map(it => LeaseEntry.of(it.lease, it.index.name))
  var draft = Draft.of(@saved_entry)
  var as_saved = AsSaved {}
  var problem = ""
  live title = if saved is none { "Add a lease" } else { "Edit the lease" }
  live renames_example = renaming.renames_example(@as_saved.lease, unicode.trim(@draft.name.text()))

  task follow_saved_lease {
    restart on saved?.lease

    if saved is some(account) { @as_saved.follow(account.lease) }
  }

  // Taking an Edit makes the form ask before it overwrites another tab's change.
  fn save_edit(change: calls.Edit<LeaseEntry>) { save(form_state.typed(change)) }

  fn save(entry: LeaseEntry) {
    checked = entry.checked(@as_saved, state.today) catch found {
      @problem = found.message
      return
    }

    on.save(checked)
    on.close()
  }

  <EntryDialog
    class="wide-dialog"
    aria-label={@title}
    has_entry={form_state.is_dirty("lease-form")}
    on.close={on.close()}
  >
    <form
      id="lease-form"
      edits={edit @draft}
      key="lease"
      on.submit={if saved is none { save(form) } else { save_edit(form) }}
      on.input={@problem = ""}
    >
      <h2>{@title}</h2>
      <TenancyFields draft={edit @draft}/>
      <ClauseFields draft={edit @draft}/>
      <ReviewFields draft={edit @draft}/>
      <footer>
        if @renames_example {
          <p class="alert warning" role="status">
            "Renaming this example makes it your own, and its payments and notices will go when you "
            "save. A notice only stays if you give it a new date here."
          </p>
        }
        <p class="danger" role="alert">{@problem}</p>
        <button type="button" on.click={on.close()}>"Cancel"</button>
        <button class="primary">"Save lease"</button>
      </footer>
    </form>
  </EntryDialog>
}

view TenancyFields(edit draft: Draft<LeaseEntry?>) {
  <div class="fields">
    <Field label="Property" class="half"><input value={edit @draft.name} autofocus/></Field>
    <Field label="Tenant (optional)" class="half"><input value={edit @draft.tenant}/></Field>
    <Field label="Starting rent (£ a month)" class="roomy">
      <input inputmode="decimal" value={edit @draft.rent}/>
    </Field>
    <Field label="Start date"><input type="date" value={edit @draft.start}/></Field>
    <Field label="Last day (optional)"><input type="date" value={edit @draft.last_day}/></Field>
  </div>
}

view ClauseFields(edit draft: Draft<LeaseEntry?>) {
  live own_indexes = state.portfolio.indexes.map(it => it.name)

  <h3>"The rent clause"</h3>
  <div class="fields">
    <Field label="Price index">
      <combobox.Combobox
        text={@draft.index_name.text()}
        options={@own_indexes + usual_indexes.filter(name => not @own_indexes.has(name))}
        on.input={@draft.index_name.set(value)}
        on.pick={@draft.index_name.set(value)}
      >
        view row(name) { {name} }
      </combobox.Combobox>
    </Field>
    <Field label="Index lag (months)" hint="With 2, April uses February’s figure.">
      <input inputmode="numeric" value={edit @draft.lag}/>
    </Field>
    <Field label="Round its change to" hint="Use six if the lease doesn’t say." class="roomy">
      <select value={edit @draft.clause.precision}>
        for choice in Precision.all { <option value={choice.name}>{choice.label}</option> }
      </select>
    </Field>
    <Field label="Minimum rise (%)" hint="Leave blank if the rent can fall.">
      <input inputmode="decimal" value={edit @draft.clause.floor}/>
    </Field>
    <Field label="Maximum rise (%)" hint="Leave blank if there’s no cap.">
      <input inputmode="decimal" value={edit @draft.clause.cap}/>
    </Field>
    <div class="notice">
      <Field label="Notice"><input inputmode="numeric" value={edit @draft.notice.length}/></Field>
      <Field label="Counted in">
        <select value={edit @draft.notice.unit}>
          for unit in Unit.all { <option value={unit.name}>{unit.name}</option> }
        </select>
      </Field>
    </div>
    <Field label="New rents" hint="Rounding never takes a rent over the maximum." class="half">
      <select value={edit @draft.clause.rounding}>
        for choice in Rounding.all { <option value={choice.name}>{choice.label}</option> }
      </select>
    </Field>
    <Field
      label="If a review is missed"
      hint="If it counts, later rents are worked out as though it had taken place."
      class="half"
    >
      <select value={edit @draft.missed_reviews}>
        for choice in MissedReviews.all { <option value={choice.name}>{choice.label}</option> }
      </select>
    </Field>
  </div>
  <label>
    <input type="checkbox" checked={edit @draft.clause.carries_excess}/>
    "Any excess over the maximum carries forward to the next review"
  </label>
}

view ReviewFields(edit draft: Draft<LeaseEntry?>) {
  fn add_yearly_reviews() {
    start = @draft.start.value() else return
    latest = @draft.reviews.filter_map(row => row.date.value()).max() else start
    for date in lease_entry.yearly_dates(latest, @draft.last_day.value(), state.today) {
      @draft.reviews.push(Draft.of(ReviewRow { id: state.new_id(), date }))
    }
  }

  <h3>"Reviews"</h3>
  <p class="muted">
    "A rise only counts once its notice has run out, so date each notice that you’ve served. "
    "If you give the rent that a notice named, no more than that is charged."
  </p>
  for i, _row in @draft.reviews {
    <div class="review-row">
      <Field label="Review {i + 1}"><input type="date" value={edit @draft.reviews[i].date}/></Field>
      <Field label="Notice {i + 1} served">
        <input type="date" value={edit @draft.reviews[i].notice_served}/>
      </Field>
      <Field label="Rent in notice {i + 1} (£)" class="noticed">
        <input inputmode="decimal" value={edit @draft.reviews[i].noticed_rent}/>
      </Field>
      <button
        type="button"
        class="ghost icon"
        aria-label="Remove review {i + 1}"
        on.click={_ = @draft.reviews.remove(i)}
      >
        <Icon name={icons.x}/>
      </button>
    </div>
  }
  <div class="row">
    <button type="button" disabled={@draft.start.value() is none} on.click={add_yearly_reviews()}>
      "Add yearly reviews"
    </button>
    <button type="button" class="ghost" on.click={@draft.reviews.add().id.set(state.new_id())}>
      "Add one date"
    </button>
  </div>
}

// A field's error is put after its label, so the two need a box to share one cell of the grid.
view Field(label: Str, hint: Str = "", children: view(), ...div) {
  <div ...>
    <label>
      {label}
      children()
      if not hint.is_empty() { <small>{hint}</small> }
    </label>
  </div>
}
