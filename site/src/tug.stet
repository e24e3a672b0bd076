// The votes on one pair of teeth, as a tug of war.
import ./lesson
import ./teeth { Tooth }
import ./votes { tally }

pub view Tug(a: Tooth, b: Tooth) {
  live counted = tally(lesson.histories, a, b)

  <div class="tug">
    <p class="end-a"><b class="letter" data-letter="a">"A"</b>" {a.short_label()}"</p>
    <p class="end-b">"{b.short_label()} "<b class="letter" data-letter="b">"B"</b></p>
    <div
      class="rope"
      class.slack={@counted.first == 0 and @counted.second == 0}
      role="img"
      aria-label="Votes: {@counted.first} for A first, {@counted.second} for B first"
    >
      <span data-letter="a" style.flex-grow={@counted.first}><b>"{@counted.first}"</b></span>
      <span data-letter="b" style.flex-grow={@counted.second}><b>"{@counted.second}"</b></span>
    </div>
  </div>
}
