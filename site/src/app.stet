import site
import widgets/dialog
import widgets/shortcuts
import widgets/toasts
import widgets/tooltips
import ./rules/portfolio { IndexId, LeaseId }
import ./state
import ./views/banners { Banners }
import ./views/index_screen { IndexScreen }
import ./views/lease_screen { LeaseScreen }
import ./views/overview { Overview }
import ./views/sidebar { Sidebar }

const config = site.Config { language: "en-GB" }

type Shortcut = undo | redo

var listener = shortcuts.Listener()

live commands = [
  shortcuts.Command { id: Shortcut.undo, label: "Undo", keys: "mod+z" },
  shortcuts.Command { id: Shortcut.redo, label: "Redo", keys: "mod+shift+z" },
]

fn press(key: KeyEvent) {
  match @listener.press(key, @commands) {
    some(:undo) => state.undo_change()
    some(:redo) => state.redo_change()
    none => {}
  }
}

// The screen is named in the query string, so a static host only has to serve one file.
view Page(lease: LeaseId? = none, index: IndexId? = none) at "/" {
  live account = state.accounts.first_where(it => it.lease.id == lease)
  live price_index = state.portfolio.indexes.first_where(it => it.id == index)

  <div class="shell side" on.keydown={press(event)}>
    <Sidebar lease={@account?.lease.id} index={@price_index?.id}/>
    <main class="flow">
      <Banners open={@account}/>
      if @account is some(account) {
        <LeaseScreen key={account.lease.id} account={account}/>
      } else if @price_index is some(shown) {
        <IndexScreen key={shown.id} index={shown}/>
      } else {
        <Overview accounts={state.accounts}/>
      }
    </main>
  </div>
  <dialog.ConfirmDialog/>
  <toasts.ToastList/>
  <tooltips.Tooltips/>
}
