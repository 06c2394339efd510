import browser
import icons { Icon }
import ../rules/portfolio { IndexId, LeaseId }
import ../state
import ./backup_menu { BackupMenu }

pub view Sidebar(lease: LeaseId?, index: IndexId?) {
  <header>
    <a class="brand" href="/" aria-label="Rent Reviews">
      <Icon name={icons.chart_no_axes_combined}/><span>"Rent Reviews"</span>
    </a>
    <nav on.focusin={show_focused_link()}>
      <a href="/" aria-current={if lease is none and index is none { "page" }}>
        <Icon name={icons.layout_grid}/>"All leases"
      </a>
      for listed in state.portfolio.leases {
        <a
          class="wide-only"
          href="/?lease={Int(listed.id)}"
          aria-current={if listed.id == lease { "page" }}
        >
          <Icon name={icons.house}/><span>{listed.name}</span>
        </a>
      }
      if not state.portfolio.indexes.is_empty() {
        <small class="wide-only muted">"Price indexes"</small>
      }
      for listed in state.portfolio.indexes {
        <a href="/?index={Int(listed.id)}" aria-current={if listed.id == index { "page" }}>
          <Icon name={icons.trending_up}/><span>{listed.name}</span>
        </a>
      }
    </nav>
    <div class="row">
      <button
        class="ghost icon"
        aria-label="Undo"
        data-tip="Undo"
        disabled={not state.can_undo}
        on.click={state.undo_change()}
      >
        <Icon name={icons.undo_2}/>
      </button>
      <button
        class="ghost icon"
        aria-label="Redo"
        data-tip="Redo"
        disabled={not state.can_redo}
        on.click={state.redo_change()}
      >
        <Icon name={icons.redo_2}/>
      </button>
      <BackupMenu/>
    </div>
  </header>
}

// The browser doesn't scroll sideways to a link that's only partly hidden.
fn show_focused_link() {
  if document.query_selector("nav a:focus-visible") is some(link) {
    link.scroll_into_view(block: :nearest, inline: :nearest)
  }
}
