// A button that puts some text on the clipboard, and says whether that worked.
import icons { Icon }
import widgets/toasts

pub view CopyButton(label: Str, text: Text) {
  <button
    on.click={
      if await Clipboard.write(text) {
        toasts.show("Copied.", kind: :success)
      } else {
        toasts.show("Your browser wouldn't copy it. Select the text instead.", kind: :warning)
      }
    }
  >
    <Icon name={icons.clipboard}/>{label}
  </button>
}
