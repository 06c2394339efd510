import icons { Icon }
import site
import ./rules/portfolio { LeaseId }
import ./state
import ./views/lease_screen { LeaseScreen }
import ./views/overview { Overview }

const config = site.Config { language: "en-GB" }

// The screen is named in the query string, so a static host only has to serve one file.
view Page(lease: LeaseId? = none) at "/" {
  live account = state.accounts.first_where(it => it.lease.id == lease)

  <div class="shell side">
    <header>
      <a class="brand" href="/"><Icon name={icons.chart_no_axes_combined}/>"Rent Reviews"</a>
      <nav>
        <a href="/" aria-current={if @account is none { "page" }}>
          <Icon name={icons.layout_grid}/>"All leases"
        </a>
        for listed in state.portfolio.leases {
          <a
            class="wide-only"
            href="/?lease={Int(listed.id)}"
            aria-current={if listed.id == lease { "page" }}
          >
            <Icon name={icons.house}/>{listed.name}
          </a>
        }
      </nav>
    </header>
    <main class="flow">
      if @account is some(account) {
        <LeaseScreen key={account.lease.id} account={account}/>
      } else {
        <Overview accounts={state.accounts}/>
      }
    </main>
  </div>
}
