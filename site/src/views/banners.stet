// Warnings about the data itself, which go above whichever screen is open.
import ../rules/account { Account }
import ../state

pub view Banners(open: Account?) {
  if state.is_unreadable {
    <p class="alert danger" role="alert">
      "What was saved in this browser can’t be read. If you have a backup, restore it."
    </p>
  }
  if open is some(shown) and not shown.lease.is_example {
    if shown.index.is_example {
      <p class="alert warning">
        "This lease follows a made-up index. Edit it, and name the real one."
      </p>
    }
  } else if state.portfolio.leases.any(it => it.is_example) {
    <div class="alert examples">
      <span>"The example flats and their index figures are made up, so try anything."</span>
      <button class="link" on.click={state.make(:clear_examples)}>"Clear the examples"</button>
    </div>
  }
}
