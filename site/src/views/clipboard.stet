// Copies text, and says whether that worked.
import widgets/toasts

// `name` is what to call the text if it can't be copied, and `news` is what to say if it can.
pub action copy_text(text: Text, name: Text, news: Text) {
  skip if running for name

  if await Clipboard.write(text) {
    toasts.show(news, kind: :success)
  } else {
    toasts.show("This browser wouldn't copy {name}.", kind: :error)
  }
}
