// Text to copy, which also stands in a box in case the browser won't copy it.
import widgets/toasts

pub action copy_text(text: Text, noun: Text) {
  skip if running

  if await Clipboard.write(text) {
    toasts.show("The {noun} is copied. Send it to a friend.", kind: :success)
  } else {
    toasts.show("This browser wouldn't copy the {noun}, so copy it from the box.", kind: :error)
  }
}

pub view CopyBox(label: Str, text: Str) {
  // The page's shortcuts only leave a field its keys if it can be typed in.
  <input aria-label={label} readonly value={text} on.keydown={event.stop_propagation()}/>
}
