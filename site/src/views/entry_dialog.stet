// A dialog in which there's a lot to type, so that no slip may close it.
import router
import widgets/dialog

// A click outside does nothing. Escape, Back and a reload ask first if there's something to lose.
pub view EntryDialog(has_entry: Bool, on.close, children: view(), ...dialog) {
  action escape() {
    skip if running

    if not has_entry
        or await dialog.confirm(
          "Discard what you’ve typed?",
          accept: "Discard",
          decline: "Keep editing",
          is_destructive: true,
        ) {
      await on.close()
    }
  }

  task ask_before_leaving {
    run while has_entry

    await router.ask_before_leaving("Leave, and lose what you’ve typed?")
  }

  <dialog.AlertDialog on.close={escape()} ...>children()</dialog.AlertDialog>
}
