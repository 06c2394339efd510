import browser
import icons { Icon }
import json
import uploads
import widgets/dialog
import widgets/menus
import widgets/toasts
import ../rules/portfolio { Portfolio }
import ../state

pub view BackupMenu() {
  <menus.Popover class="ghost" popup_label="Backup">
    view label() { <Icon name={icons.archive}/>"Backup" }
    <div class="stack">
      <p>
        "Your leases are saved only in this browser. A backup keeps them safe, or moves them to another."
      </p>
      <button on.click={download()}>"Download a backup"</button>
      <uploads.FileButton
        accept=".json"
        multiple={false}
        on.files={for file in value { restore(file) }}
      >
        "Restore a backup"
      </uploads.FileButton>
    </div>
  </menus.Popover>
}

fn download() {
  Files.download(File([json.encode(state.portfolio)], "rent-reviews-{state.today}.json"))
  menus.close_popover()
}

action restore(file: File) {
  skip if running

  menus.close_popover()
  text = await Files.read_text(file)
  backup = json.try_decode<Portfolio>(text else "") else return toasts.show(
    "That isn’t a backup from this page, so nothing has changed.",
    kind: :error,
  )

  detail =
    "It has {backup.leases.size.with_noun("lease", "leases")}, and replaces everything that’s here."
  if await dialog.confirm("Restore this backup?", detail: detail, accept: "Restore") {
    state.make(:restore(backup))
  }
}
