// The dialog in which a child adds their smile, or changes it.
import router
import widgets/dialog
import widgets/toasts
import ./classroom { Child, Stale }
import ./history { History }
import ./lesson { Source }
import ./message_room { DialogAboveMessages }
import ./names { Name, NameProblem, max_letters }
import ./picker { Picker }
import ./player

// `before` is none for a new smile. A new one gets its id at once, so saving twice can't add it
// twice.
data Visit { source: Source, id: u32, before: Child? }

var visit: Visit? = none

// A new smile always joins the real class, so that it's never mixed up with invented ones.
pub fn add_smile() {
  open(Visit { source: :ours, id: u32(Random.below(1 << 32)), before: none })
}

pub fn change_smile(child: Child) {
  open(Visit { source: lesson.source, id: child.id, before: child })
}

fn open(take new_visit: Visit) {
  player.pause()
  @visit = new_visit
}

action offer_undo(removed: Child) {
  overlap if running

  name = removed.name.in_sentence()
  if await toasts.show_with_button("Removed {name}'s smile.", "Undo") {
    lesson.save(:ours, removed, none) catch problem {
      match problem {
        NameProblem(_) => toasts.show("There's another {name} in the class now.", kind: :error)
        Stale(_) => toasts.show("{name}'s smile is already back, from another tab.")
      }
    }
  }
}

pub view Editor() {
  if @visit is some(visit) {
    <SmileForm key={visit.id} visit={visit} on.close={@visit = none}/>
  }
}

view SmileForm(visit: Visit, on.close) {
  var name: Text = visit.before?.name.text else ""
  var history = visit.before?.history else History()
  var problem: Problem? = none

  live title = if visit.before is some(child) {
    "{child.name.in_sentence()}'s smile"
  } else {
    "Add your smile"
  }

  live has_changed =
    @name != (visit.before?.name.text else "") or @history != (visit.before?.history else History())

  task ask_before_leaving {
    run while @has_changed

    await router.ask_before_leaving("Leave without saving?")
  }

  fn refuse(found: Problem) {
    @problem = found
    Window.focus("name")
  }

  fn save() {
    checked = Name(@name) catch found { return refuse(:name(found)) }
    child = Child { id: visit.id, name: checked, history: @history }
    lesson.save(visit.source, child, visit.before) catch failure {
      match failure {
        NameProblem(found) => refuse(:name(found))
        Stale(found) => refuse(:stale(found))
      }

      return
    }

    on.close()
  }

  fn remove(child: Child) {
    lesson.remove(child) catch found { return refuse(:stale(found)) }
    offer_undo(child)
    on.close()
  }

  action cancel() {
    skip if running

    if @has_changed {
      is_sure =
        await dialog.confirm("Leave without saving?", accept: "Leave", decline: "Keep going")
      if not is_sure { return }
    }

    await on.close()
  }

  <DialogAboveMessages class="editor" aria-labelledby="editor-title" on.close={cancel()}>
    <form on.submit={save()}>
      <header>
        <h2 id="editor-title" class="with-name">{@title}</h2>
        <label>
          "First name or nickname"
          <input
            id="name"
            autocomplete="off"
            aria-invalid={@problem is some(:name(_))}
            aria-describedby="form-problem"
            value={edit @name}
            on.input={@problem = none}
            on.keydown.enter.prevent={Window.focus("teeth")}
          />
        </label>
      </header>
      <p id="form-problem" class="danger" role="alert">
        if @problem is some(found) { {explain(found)} }
      </p>
      <p>
        <b>"Click the baby teeth you've lost, in the order you remember."</b>
        " Count one even if a new tooth has grown in its place. Don't know when one came out? "
        "Click it anyway, then press “Not sure when”."
      </p>
      <Picker history={edit @history}/>
      <footer>
        if visit.source == :invented {
          <p class="aside muted">"This child is invented, so changes are gone after a reload."</p>
        } else if visit.before is some(child) {
          <button type="button" class="aside ghost danger" on.click={remove(child)}>
            "Remove"
          </button>
        }
        <button type="button" on.click={cancel()}>"Cancel"</button>
        <button class="primary">"Save smile"</button>
      </footer>
    </form>
  </DialogAboveMessages>
}

// Why a smile wasn't saved or removed: its name was refused, or another tab got there first.
type Problem = name(NameProblem) | stale(Stale)

fn explain(problem: Problem) -> Text {
  match problem {
    :name(:blank) => "Type a name, so that you can find your smile again."
    :name(:too_long) => "That's too long to fit. Try {max_letters} letters or fewer."
    :name(:judging) => "Every smile is just right. Try a first name or a friendly nickname."
    :name(:taken) =>
      "Someone has that name. If it's you, cancel and click your smile. If not, add an initial."
    :stale(:changed) => "This smile has been changed in another tab. Cancel, and open it again."
    :stale(:removed) =>
      "This smile was removed in another tab. To add it again, cancel and press Add my smile."
  }
}
