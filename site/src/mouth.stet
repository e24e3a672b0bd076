// The parts that every mouth is drawn from, and a child's small smile.
import ./classroom { Child }
import ./shapes
import ./teeth { Tooth }

pub view Gums() {
  <path class="lips" d={shapes.opening()}/>
  <path class="gums" d={shapes.opening()}/>
  <path class="throat" d={shapes.opening()}/>
  <path class="tongue" d={shapes.tongue()}/>
}

// One tooth, around the origin.
pub view Crown(tooth: Tooth) {
  <g transform={shapes.tilt(tooth)}>
    <path class="crown" data-tooth={tooth.name} d={shapes.outline(tooth)}/>
  </g>
}

// The number that's left in a gap.
pub view Marker(text: Str, is_uncertain: Bool = false) {
  <g class="marker" class.uncertain={is_uncertain}>
    <circle r="29"/>
    <text>{text}</text>
  </g>
}

const hairdos: List<Text> = [
  "M -150 -500 q -20 -110 70 -130 q -5 60 30 80 q 20 -90 120 -90 q -30 50 -10 90 q 50 -40 110 -20 q -50 40 -50 80 Z",
  "M -400 -330 a 125 125 0 1 1 150 -110 Z M 400 -330 a 125 125 0 1 0 -150 -110 Z",
  "M -95 -490 a 115 100 0 1 1 190 0 Z",
  "M -360 -380 a 90 90 0 0 1 110 -130 a 100 100 0 0 1 165 -50 a 105 105 0 0 1 170 0 a 100 100 0 0 1 165 50 a 90 90 0 0 1 110 130 Z",
  "M -260 -440 l -20 -150 l 130 70 l 50 -120 l 100 100 l 100 -100 l 50 120 l 130 -70 l -20 150 Z",
]

// A face's color and hair come from the child's id alone, so they say nothing about their teeth.
pub view Smile(child: Child) {
  <svg class="smile" viewBox="-560 -660 1120 1060" aria-hidden="true" data-color={child.id % 7}>
    <path class="hair" d={hairdos[Int(child.id) % hairdos.size]}/>
    <rect class="face" x="-540" y="-510" width="1080" height="890" rx="430"/>
    <circle class="eye" cx="-180" cy="-290" r="44"/>
    <circle class="eye" cx="180" cy="-290" r="44"/>
    <g transform="translate(0 40)">
      <Gums/>
      for tooth in Tooth.all {
        if child.history.has_lost(tooth) { continue }
        <g transform={shapes.position(tooth)}><Crown tooth={tooth}/></g>
      }
    </g>
  </svg>
}
