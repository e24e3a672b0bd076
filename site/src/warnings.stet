// What the page says when a change to the real class couldn't be stored.
import widgets/toasts
import ./classroom { Child }

// This waits to be dismissed, and the message goes if its caller stops first.
pub fn say_not_saved(unerased: Size) {
  var words = "Your changes couldn't be saved on this device."
  if unerased > 0 {
    words.add(" {unerased.with_noun("smile", "smiles")} couldn't be erased from it.")
  }

  _ = await toasts.show_with_button(words, "OK", kind: :error, duration: 0s)
}

pub fn say_not_kept(child: Child) {
  name = child.name.in_sentence()
  warn("{name}'s smile from this tab couldn't be kept, because another tab saved first.")
}

pub fn say_not_erased(child: Child) {
  warn("{child.name.in_sentence()}'s smile couldn't be erased, because another tab changed it.")
}

pub fn say_spare_copy_left() {
  warn("A spare copy of the class couldn't be erased from this device.")
}

// This stays until it's dismissed, since the tab may well be out of sight.
fn warn(words: Str) { toasts.show(words, kind: :error, duration: 0s) }
