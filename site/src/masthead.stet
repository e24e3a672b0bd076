// The title, and the buttons that choose and change the class.
import icons { Icon }
import widgets/dialog
import ./editor
import ./lesson { Source }
import ./saving

action clear_class() {
  skip if running

  seen = copy lesson.children
  is_sure = await dialog.confirm(
    "Clear the whole class?",
    detail: "This erases {seen.size.with_noun("smile", "smiles")}, and can't be undone.",
    accept: "Erase",
    is_destructive: true,
  )

  if is_sure { lesson.clear(seen) }
}

pub view Masthead() {
  <header class="masthead">
    <hgroup>
      <h1>"The Whole Class Smiles"</h1>
      <p>"Which baby tooth falls out first? Let the class vote."</p>
    </hgroup>
    if lesson.source == :invented {
      <button class="ghost" on.click={lesson.invent_another()}>
        <Icon name={icons.dices}/>"Invent another"
      </button>
    } else if not lesson.children.is_empty() {
      <button class="ghost" on.click={clear_class()}>
        <Icon name={icons.eraser}/>"Clear class"
      </button>
    }
    <div class="segmented" role="group" aria-label="Class to show">
      for source in Source.all {
        <button aria-pressed={lesson.source == source} on.click={lesson.choose(source)}>
          {source.label}
        </button>
      }
    </div>
    <button class="add" on.click={editor.add_smile()}>
      <Icon name={icons.plus}/>"Add my smile"
    </button>
  </header>
  if saving.is_unreadable {
    <p class="alert warning" role="alert">
      "The class that was saved in this browser couldn't be read. Adding a smile starts a new one."
    </p>
  }
}
