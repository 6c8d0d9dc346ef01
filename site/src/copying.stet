// Puts text on the clipboard, and says whether that worked.
import widgets/toasts

// `what` is what to select by hand if it didn't.
pub fn copy_out(text: Str, what: Str) {
  if await Clipboard.write(text) {
    toasts.show("Copied.", kind: :success)
  } else {
    toasts.show("Your browser didn't allow copying. Select the {what} instead.", kind: :error)
  }
}
