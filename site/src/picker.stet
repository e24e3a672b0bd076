// A mouth in which a child clicks the teeth that they've lost, and the list that this makes.
import extra/sortable { Sortable }
import ./captions { ordinal }
import ./history { History }
import ./mouth { Crown, Gums, Marker }
import ./shapes
import ./teeth { Tooth }

pub view Picker(edit history: History) {
  <div class="mirror">
    <p class="sides"><span>"← Your left"</span><span>"Your right →"</span></p>
    <svg
      id="teeth"
      tabindex="-1"
      viewBox="-470 -215 940 450"
      role="group"
      aria-label="Your teeth, as they look in a mirror"
    >
      <Gums/>
      for tooth in Tooth.all {
        <ToothButton
          tooth={tooth}
          position={@history.lost.find(tooth)}
          on.toggle={@history.toggle(tooth)}
        />
      }
    </svg>
  </div>
  <LostList history={edit @history}/>
}

view ToothButton(tooth: Tooth, position: Size?, on.toggle) {
  <g
    class="tooth"
    role="button"
    tabindex="0"
    aria-label={tooth.title()}
    aria-pressed={position is not none}
    transform={shapes.position(tooth)}
    on.click={if not is_second_click(event) { on.toggle() }}
    on.keydown.enter.prevent={on.toggle()}
    on.keydown.space.prevent={on.toggle()}
  >
    <Crown tooth={tooth}/>
    if position is some(at) { <Marker text="{at + 1}"/> }
  </g>
}

// Young children often double-click. The second click mustn't put the tooth back, or pull one if
// the first click opened the dialog. Two quick taps of a finger may well be on different teeth.
fn is_second_click(event: PointerEvent) -> Bool { event.click_count > 1 and not event.touch }

view LostList(edit history: History) {
  fn reorder(move: sortable.Move<Tooth>) {
    var teeth = copy @history.lost
    move.apply(edit teeth, tooth => tooth)
    @history = History(teeth)
  }

  <div class="lost">
    if @history.lost.is_empty() {
      <p class="muted">"Still have them all? That's a smile too, so go ahead and save it."</p>
    } else {
      <p class="muted">"Click a gap to put its tooth back, or drag these to change the order."</p>
      <Sortable
        items={@history.lost}
        id={tooth => tooth}
        name={tooth => tooth.title()}
        label="Your lost teeth, in order"
        flow={:across}
        on.move={reorder(value)}
      >
        view row(tooth) {
          at = @history.lost.find(tooth) else return
          <span class="entry"><b>{ordinal(at + 1)}</b>" {tooth.label()}"</span>
        }
      </Sortable>
    }
  </div>
}
