// The warning that something couldn't be saved.
import widgets/toasts

// Each call puts up a fresh one in place of the last. It has a button because only such a toast
// goes when its action is stopped.
pub action show() {
  restart if running

  _ = await toasts.show_with_button(
    "Your changes couldn't be saved on this device.",
    "OK",
    kind: :error,
    duration: 0s,
  )
}
