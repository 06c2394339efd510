import site
import widgets/dialog
import widgets/toasts
import widgets/tooltips
import ./rules/portfolio { LeaseId }
import ./state
import ./views/lease_screen { LeaseScreen }
import ./views/overview { Overview }
import ./views/sidebar { Sidebar }

const config = site.Config { language: "en-GB" }

// The screen is named in the query string, so a static host only has to serve one file.
view Page(lease: LeaseId? = none) at "/" {
  live account = state.accounts.first_where(it => it.lease.id == lease)

  <div class="shell side">
    <Sidebar lease={@account?.lease.id}/>
    <main class="flow">
      if @account is some(account) {
        <LeaseScreen key={account.lease.id} account={account}/>
      } else {
        <Overview accounts={state.accounts}/>
      }
    </main>
  </div>
  <dialog.ConfirmDialog/>
  <toasts.ToastList/>
  <tooltips.Tooltips/>
}
