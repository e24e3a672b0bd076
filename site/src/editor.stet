// The dialog in which a child adds their smile, or changes it.
import widgets/dialog
import widgets/toasts
import ./classroom { Child }
import ./history { History }
import ./lesson { Source }
import ./names { Name, NameProblem, max_letters }
import ./picker { Picker }
import ./player

// `before` is none for a new smile. A new one gets its id at once, so saving twice can't add it
// twice.
data Visit { source: Source, id: u32, before: Child? }

var visit: Visit? = none

// A new smile always joins the real class, so that it's never mixed up with invented ones.
pub fn add_smile() {
  open(Visit { source: :ours, id: u32(Random.below(1 << 32)), before: none })
}

pub fn change_smile(child: Child) {
  open(Visit { source: lesson.source, id: child.id, before: child })
}

fn open(take new_visit: Visit) {
  player.pause()
  @visit = new_visit
}

action remove_smile(child: Child) {
  overlap if running

  @visit = none
  lesson.remove(child)
  if await toasts.show_with_button("Removed {child.name.text}'s smile.", "Undo") {
    lesson.save(:ours, child, none) catch _ {
      toasts.show("There's another {child.name.text} in the class now.", kind: :error)
    }
  }
}

pub view Editor() {
  if @visit is some(visit) {
    <SmileForm key={visit.id} visit={visit} on.close={@visit = none}/>
  }
}

view SmileForm(visit: Visit, on.close) {
  var name: Text = visit.before?.name.text else ""
  var history = visit.before?.history else History()
  var problem: NameProblem? = none

  live title = if visit.before is some(child) {
    "{child.name.text}'s smile"
  } else {
    "Add your smile"
  }

  live has_changed =
    @name != (visit.before?.name.text else "") or @history != (visit.before?.history else History())

  fn save() {
    lesson.save(
      visit.source,
      Child { id: visit.id, name: Name(@name), history: @history },
      visit.before,
    ) catch found {
      @problem = found
      Window.focus("name")
      return
    }

    on.close()
  }

  action cancel() {
    skip if running

    if @has_changed {
      is_sure =
        await dialog.confirm("Leave without saving?", accept: "Leave", decline: "Keep going")
      if not is_sure { return }
    }

    await on.close()
  }

  <dialog.AlertDialog class="editor" aria-labelledby="editor-title" on.close={cancel()}>
    <form on.submit={save()}>
      <header>
        <h2 id="editor-title">{@title}</h2>
        <label>
          "First name or nickname"
          <input
            id="name"
            autocomplete="off"
            aria-invalid={@problem is not none}
            aria-describedby="name-problem"
            value={edit @name}
            on.input={@problem = none}
            on.keydown.enter.prevent={Window.focus("teeth")}
          />
        </label>
      </header>
      <p id="name-problem" class="danger" role="alert">
        if @problem is some(found) { {explain(found)} }
      </p>
      <p>
        <b>"Click the baby teeth you've lost, in the order you remember."</b>
        " Count one even if a new tooth has grown in its place."
      </p>
      <Picker history={edit @history}/>
      <footer>
        if visit.source == :invented {
          <p class="aside muted">"This child is invented, so changes are gone after a reload."</p>
        } else if visit.before is some(child) {
          <button type="button" class="aside ghost danger" on.click={remove_smile(child)}>
            "Remove"
          </button>
        }
        <button type="button" on.click={cancel()}>"Cancel"</button>
        <button class="primary">"Save smile"</button>
      </footer>
    </form>
  </dialog.AlertDialog>
}

fn explain(problem: NameProblem) -> Text {
  match problem {
    :blank => "Type a name, so that you can find your smile again."
    :too_long => "That's too long to fit. Try {max_letters} letters or fewer."
    :judging => "Every smile is just right. Try a first name or a friendly nickname."
    :taken =>
      "Someone has that name. If it's you, cancel and click your smile. If not, add an initial."
  }
}
