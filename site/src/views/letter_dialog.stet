import icons { Icon }
import widgets/dialog
import widgets/toasts
import ../rules/account { Account }
import ../words/letter { Letter }
import ../words/show
import ./review_list { Workings }

pub view LetterDialog(account: Account, on.close) {
  live written = Letter(account)

  action copy_text() {
    skip if running

    was_copied = await Clipboard.write(@written.as_text())
    toasts.show(if was_copied { "Copied the letter." } else { "This browser wouldn’t copy it." })
  }

  <dialog.Dialog class="wide-dialog" aria-label="Letter to the tenant" on.close={on.close()}>
    <div class="letter">
      if account.awaiting_notice() is some(review)
          and account.standing(review) is :notice_due(serve_by, _) | :missed(serve_by, _) {
        <p class="alert warning">
          "These dates hold if the notice is served by {show.date(serve_by)}. Once it is, record that on "
          "the review. The law or your lease may require a set form of notice."
        </p>
      }
      <h2 tabindex="-1" autofocus>{@written.subject}</h2>
      for i, paragraph in @written.paragraphs key i { <p class="prose">{paragraph}</p> }
      for enclosure in @written.enclosures {
        <div class="enclosure"><h3>{enclosure.heading}</h3><Workings steps={enclosure.steps}/></div>
      }
    </div>
    <footer>
      <button class="ghost" on.click={on.close()}>"Close"</button>
      <button on.click={copy_text()}>"Copy text"</button>
      <button class="primary" on.click={Window.print()}><Icon name={icons.printer}/>"Print"</button>
    </footer>
  </dialog.Dialog>
}
