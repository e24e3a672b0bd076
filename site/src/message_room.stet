// Messages are drawn on top of an open dialog, where one could cover a button and take its press.
// This measures them, and message_room.css shortens the dialog to suit.
import browser
import widgets/dialog

pub view DialogAboveMessages(children: view(), on.close, ...dialog) {
  // The most pixels that the messages have taken. This never shrinks, or a button would move from
  // under a finger as a message went.
  var messages_height = 0.0

  // widgets/toasts doesn't give its size, so this goes by its class names.
  task measure_messages {
    if document.query_selector(".toast") is none { await Window.wait_for_match(".toast") }
    list = document.query_selector(".toasts") else panic("each toast is in the list")
    ResizeObserver(_ => {
      @messages_height = max(@messages_height, list.get_bounding_client_rect().height)
    }).observe(list)
  }

  <dialog.AlertDialog
    class="above-messages"
    style.--messages-height="{@messages_height}px"
    on.close={on.close()}
    ...
  >
    children()
  </dialog.AlertDialog>
}
