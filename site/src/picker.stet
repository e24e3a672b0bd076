// A mouth in which a child clicks the teeth that they've lost, and the list that this makes.
import extra/sortable { Sortable }
import ./captions { ordinal }
import ./history { History }
import ./lifted_rows { LiftedRowFixes }
import ./mouth { Crown, Gums, Marker }
import ./presses { SvgButton, click_timer }
import ./shapes
import ./teeth { Tooth }

pub view Picker(edit history: History) {
  <div class="mirror">
    <p class="sides"><span>"← Your left"</span><span>"Your right →"</span></p>
    <svg
      id="teeth"
      tabindex="-1"
      viewBox="-470 -215 940 450"
      role="group"
      aria-label="Your teeth, as they look in a mirror"
    >
      <Gums/>
      for tooth in Tooth.all {
        <ToothButton
          tooth={tooth}
          mark={mark_of(@history, tooth)}
          on.toggle={@history.toggle(tooth)}
        />
      }
    </svg>
  </div>
  <LostList history={edit @history}/>
}

// What a tooth's gap shows, if it has been lost.
fn mark_of(history: History, tooth: Tooth) -> Text? {
  if history.mysteries.has(tooth) { return "?" }
  history.numbered.find(tooth).map(at => "{at + 1}")
}

view ToothButton(tooth: Tooth, mark: Text?, on.toggle) {
  // Each tooth has its own, so that a quick child can tap one tooth after another.
  live timer = click_timer()

  <SvgButton
    timer={@timer}
    class="tooth"
    class.unnumbered={mark == "?"}
    aria-label={tooth.title()}
    aria-pressed={mark is not none}
    transform={shapes.position(tooth)}
    on.press={on.toggle()}
  >
    <Crown tooth={tooth}/>
    if mark is some(text) { <Marker text={text}/> }
  </SvgButton>
}

view LostList(edit history: History) {
  fn reorder(move: sortable.Move<Tooth>) {
    var teeth = copy @history.numbered
    move.apply(edit teeth, tooth => tooth)
    @history = History(teeth, @history.mysteries, @history.are_mysteries_last)
  }

  fn make_mystery(tooth: Tooth) {
    @history.make_mystery(tooth)

    // On a small screen, the child wouldn't otherwise see where the tooth went, or the box.
    if @history.mysteries.size == 1 { Window.scroll_into_view("mysteries") }
  }

  <div class="lost" tabindex="-1">
    if @history.gaps().is_empty() {
      <p class="muted">"Still have them all? That's a smile too, so go ahead and save it."</p>
    } else if @history.numbered.is_empty() {
      <p class="muted">"Click a gap to put its tooth back."</p>
    } else {
      <p class="muted">"Click a gap to put its tooth back, or drag these to change the order."</p>
      <LiftedRowFixes
        teeth={@history.numbered}
        button_id={switch_id}
        on.press={make_mystery(value)}
      >
        <Sortable
          items={@history.numbered}
          id={tooth => tooth}
          name={tooth => tooth.title()}
          label="Your lost teeth, in order"
          flow={:across}
          on.move={reorder(value)}
        >
          view row(tooth) {
            at = @history.numbered.find(tooth) else return
            <div class="tile">
              <span class="entry"><b>{ordinal(at + 1)}</b>" {tooth.label()}"</span>
              <SwitchButton tooth={tooth} words="Not sure when" on.press={make_mystery(tooth)}/>
            </div>
          }
        </Sortable>
      </LiftedRowFixes>
    }
    if not @history.mysteries.is_empty() { <MysteryList history={edit @history}/> }
  </div>
}

view MysteryList(edit history: History) {
  live timer = click_timer()

  <section id="mysteries" class="mysteries" aria-labelledby="mysteries-title">
    <header>
      <h3 id="mysteries-title">"Your mystery teeth"</h3>
      if @history.has_both_kinds() {
        <label>
          <input
            type="checkbox"
            checked={@history.are_mysteries_last}
            on.click={if not @timer.accept(event) { event.prevent_default() }}
            on.change={@history = History(@history.numbered, @history.mysteries, checked)}
          />
          "These came out after my numbered teeth"
        </label>
      }
    </header>
    <ul>
      for tooth in @history.mysteries {
        <li class="tile">
          <span class="mystery"><b>"?"</b>" {tooth.label()}"</span>
          <SwitchButton
            tooth={tooth}
            words="Make it {ordinal(@history.numbered.size + 1)}"
            on.press={@history.number(tooth)}
          />
        </li>
      }
    </ul>
  </section>
}

fn switch_id(tooth: Tooth) -> HtmlName { "switch-{tooth.name}" }

// Moves a tooth to the other list, where its button has the same id.
view SwitchButton(tooth: Tooth, words: Str, on.press) {
  fn click(event: PointerEvent) {
    // The keyboard follows the tooth. For a finger or a mouse, that would scroll the list away.
    if event.click_count == 0 { Window.focus(switch_id(tooth)) }
    on.press()
  }

  // The row doesn't hear the press, or a hand that slips would start to drag it.
  <button
    type="button"
    id={switch_id(tooth)}
    aria-label="{words}: {tooth.label()}"
    on.click={click(event)}
    on.pointerdown={event.stop_propagation()}
  >
    {words}
  </button>
}
