// The title, and the buttons that choose and change the class.
import icons { Icon }
import ./editor
import ./lesson { Source }

pub view Masthead() {
  <header class="masthead">
    <hgroup>
      <h1>"The Whole Class Smiles"</h1>
      <p>"Which baby tooth falls out first? Let the class vote."</p>
    </hgroup>
    if lesson.source == :invented {
      <button class="ghost" on.click={lesson.invent_another()}>
        <Icon name={icons.dices}/>"Invent another"
      </button>
    }
    <div class="segmented" role="group" aria-label="Class to show">
      for source in Source.all {
        <button aria-pressed={lesson.source == source} on.click={lesson.choose(source)}>
          {source.label}
        </button>
      }
    </div>
    <button class="add" on.click={editor.add_smile()}>
      <Icon name={icons.plus}/>"Add my smile"
    </button>
  </header>
}
