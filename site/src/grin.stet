// The giant grin. This draws each tooth in its pose, and grin.css moves it from one to the next.
import ./lesson
import ./mouth { Crown, Gums, Marker }
import ./player
import ./presses { SvgButton, click_timer }
import ./shapes
import ./show
import ./teeth { Tooth }

pub view Grin() {
  live gaps = Tooth.all.count(tooth => pose_of(tooth) is :gone(_, _))

  // The teeth share this, since the second tap of a double one can easily land on a neighbor.
  live timer = click_timer()

  <svg
    class="grin"
    viewBox="-560 -400 1120 660"
    role="group"
    aria-label="The giant grin, with {@gaps.with_noun("gap", "gaps")}"
    data-mood={mood(player.scene).name}
  >
    <ellipse class="cheek" cx="-450" cy="-235" rx="86" ry="56"/>
    <ellipse class="cheek" cx="450" cy="-235" rx="86" ry="56"/>
    <Eye x={-160}/>
    <Eye x={160}/>
    <path class="nose" d="M -42 -172 q 42 44 84 0"/>
    <Gums/>
    for tooth in Tooth.all { <GiantTooth tooth={tooth} timer={@timer}/> }
  </svg>
}

fn pose_of(tooth: Tooth) -> show.Pose { show.pose_at(lesson.steps, player.beat, tooth) }

type Mood = calm | bracing | puzzled | surprised | pleased

fn mood(scene: show.Scene) -> Mood {
  match scene {
    :ready => :calm
    :wobbling(_, step) => if step.contest is none { :bracing } else { :puzzled }
    :fallen(_, _) => :surprised
    :finished => :pleased
  }
}

// The pupils glance from one tooth in the spotlight to the other.
view Eye(x: Int) {
  live glances = match player.spotlight {
    :nothing => (0.0, 0.0)
    :one(tooth) => (glance(tooth), glance(tooth))
    :pair(a, b) => (glance(a), glance(b))
  }

  <g transform="translate({x} -270)" class.right={x > 0}>
    <path class="brow" d="M -56 -84 q 56 -30 112 0"/>
    <g class="eyeball">
      <ellipse class="white" rx="62" ry="66"/>
      <g class="pupil" style.--first="{@glances.0}px" style.--second="{@glances.1}px">
        <circle r="29"/>
        <circle class="glint" cx="10" cy="-11" r="9"/>
      </g>
    </g>
    <path class="happy-eye" d="M -54 16 q 54 -76 108 0"/>
  </g>
}

// Even a front tooth gets a clear look to its side.
fn glance(tooth: Tooth) -> F64 {
  reach = 12.0 + 3.5 * F64(Int(tooth.kind))
  if tooth.side == :left { -reach } else { reach }
}

view GiantTooth(tooth: Tooth, timer: click_timer) {
  live pose = pose_of(tooth)
  live letter = player.spotlight.letter_of(tooth)
  live can_guess = player.can_guess(tooth)

  // A tooth that can't be pressed is still a button, so that it keeps the focus when it falls.
  <SvgButton
    timer={timer}
    is_enabled={@can_guess}
    class="socket"
    class.left={tooth.side == :left}
    class.loose={@pose == :loose}
    class.gone={@pose is :gone(_, _)}
    data-socket={tooth.name}
    data-letter={@letter?.name}
    aria-label="Guess the {tooth.label()}"
    aria-disabled={not @can_guess}
    transform={shapes.position(tooth)}
    on.press={player.guess(tooth)}
  >
    <path class="reach" transform={shapes.tilt(tooth)} d={shapes.outline(tooth)}/>
    if @pose is :gone(place, is_uncertain) {
      <Marker text="{place}{if is_uncertain { "?" } else { "" }}" is_uncertain={is_uncertain}/>
    }
    <g class="falling">
      <g class="wobbling">
        <Crown tooth={tooth}/>
        if @pose == :unknown {
          <text class="unknown">"?"</text>
        } else if @letter is some(letter) {
          <text class="letter">{letter.text()}</text>
        }
      </g>
    </g>
  </SvgButton>
}
