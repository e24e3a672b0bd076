// The tray that the fallen teeth land in, in their order. Each of its slots jumps to that step.
import ./captions { ordinal, summary }
import ./lesson
import ./mouth { Crown }
import ./player
import ./show
import ./steps { Step }
import ./teeth { Tooth }

pub view Tray() {
  if lesson.steps.is_empty() { return }
  <ol class="tray" aria-label="The likely order">
    for at, step in lesson.steps key at { <Slot place={at + 1} step={step}/> }
    <LastSlot/>
  </ol>
}

// A slot stays empty until its tooth has fallen, so that the class can guess what comes next.
view Slot(place: Int, step: Step) {
  live beat = show.beat_of_fall(place)
  live is_filled = player.beat >= @beat

  <li>
    <button
      class="plain slot"
      class.filled={@is_filled}
      class.uncertain={@is_filled and step.is_uncertain()}
      aria-current={if @beat - 1 <= player.beat <= @beat { "step" } else { none }}
      on.click={player.go_to(@beat)}
    >
      <b class="place">{ordinal(place)}</b>
      if @is_filled {
        <svg viewBox="-62 -62 124 124" aria-hidden="true"><Crown tooth={step.tooth}/></svg>
        <span class="which">" {step.tooth.short_label()} "</span>
        <span class="summary">{summary(step)}</span>
      }
    </button>
  </li>
}

view LastSlot() {
  live staying = Tooth.all.size - lesson.steps.size
  live is_over = player.scene == :finished

  <li>
    <button
      class="plain slot last"
      class.filled={@is_over}
      class.uncertain={@is_over and @staying > 1}
      on.click={player.go_to(player.last_beat)}
    >
      if not @is_over {
        "Show all"
      } else if @staying > 1 {
        <b>"{@staying} more "</b>
        <span class="which">"no evidence "</span>
        <span class="summary">"uncertain"</span>
      } else {
        <b>"The end"</b>
      }
    </button>
  </li>
}
