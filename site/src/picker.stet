// A mouth in which a child clicks the teeth that they've lost, and the list that this makes.
import extra/sortable { Sortable }
import ./captions { ordinal }
import ./history { History }
import ./mouth { Crown, Gums, Marker }
import ./shapes
import ./teeth { Tooth }

pub view Picker(edit history: History) {
  <div class="mirror">
    <p class="sides"><span>"← Your left"</span><span>"Your right →"</span></p>
    <svg
      id="teeth"
      tabindex="-1"
      viewBox="-470 -215 940 450"
      role="group"
      aria-label="Your teeth, as they look in a mirror"
    >
      <Gums/>
      for tooth in Tooth.all {
        <ToothButton
          tooth={tooth}
          position={@history.numbered.find(tooth)}
          on.toggle={@history.toggle(tooth)}
        />
      }
    </svg>
  </div>
  <LostList history={edit @history}/>
}

const double_tap_ms = 500.0

// Young children often press twice, or hold a key down. That mustn't put the tooth back.
view ToothButton(tooth: Tooth, position: Size?, on.toggle) {
  var clicked_at: F64? = none

  // The browser's count won't do for a finger, since two quick taps may well be on different teeth.
  fn click(event: PointerEvent) {
    is_repeat = if event.touch {
      @clicked_at is some(before) and event.time_stamp - before < double_tap_ms
    } else {
      event.click_count > 1
    }

    @clicked_at = event.time_stamp
    if not is_repeat { on.toggle() }
  }

  <g
    class="tooth"
    role="button"
    tabindex="0"
    aria-label={tooth.title()}
    aria-pressed={position is not none}
    transform={shapes.position(tooth)}
    on.click={click(event)}
    on.keydown.enter.prevent={if not event.repeat { on.toggle() }}
    on.keydown.space.prevent={if not event.repeat { on.toggle() }}
  >
    <Crown tooth={tooth}/>
    if position is some(at) { <Marker text="{at + 1}"/> }
  </g>
}

view LostList(edit history: History) {
  fn reorder(move: sortable.Move<Tooth>) {
    var teeth = copy @history.numbered
    move.apply(edit teeth, tooth => tooth)
    @history = History(teeth)
  }

  <div class="lost">
    if @history.numbered.is_empty() {
      <p class="muted">"Still have them all? That's a smile too, so go ahead and save it."</p>
    } else {
      <p class="muted">"Click a gap to put its tooth back, or drag these to change the order."</p>
      <Sortable
        items={@history.numbered}
        id={tooth => tooth}
        name={tooth => tooth.title()}
        label="Your lost teeth, in order"
        flow={:across}
        on.move={reorder(value)}
      >
        view row(tooth) {
          at = @history.numbered.find(tooth) else return
          <span class="entry"><b>{ordinal(at + 1)}</b>" {tooth.label()}"</span>
        }
      </Sortable>
    }
  </div>
}
