// The lesson under the show: how the order is found, and the votes behind it.
import widgets/tabs
import ./ballot { Ballot }
import ./chart { Chart }
import ./lesson
import ./pair_table { PairTable }
import ./pairs { all_teeth, pairs_of }
import ./teeth { Tooth }

var picked: (Tooth, Tooth)? = none

live teeth = all_teeth(lesson.steps.map(step => step.tooth))
live every_pair = pairs_of(lesson.histories, @teeth)
live pair = @picked else (@teeth[0], @teeth[1])

pub view Evidence() {
  <section class="evidence" aria-labelledby="evidence-title">
    <h2 id="evidence-title">"How does the grin know?"</h2>
    <Method/>
    <div class="explorer">
      <div class="panel"><AllPairs/></div>
      <div class="panel"><Ballot a={@pair.0} b={@pair.1} on.pick={@picked = value}/></div>
    </div>
  </section>
}

table Display | label: Str {
  chart       | "Chart"
  list        | "Table"
}

view AllPairs() {
  var display = Display.chart
  live uncertain = @every_pair.count(it => it.votes.verdict().is_uncertain)

  <header>
    <h3>"{@every_pair.size} pairs of teeth, {@uncertain} uncertain"</h3>
    <tabs.Tabs
      id="pairs"
      aria-label="Show the pairs as"
      items={Display.all}
      selected={@display}
      on.select={@display = value}
    >
      view label(choice) { {choice.label} }
    </tabs.Tabs>
  </header>
  <tabs.Panel id="pairs">
    match @display {
      :chart => <Chart
        teeth={@teeth}
        pairs={@every_pair}
        a={@pair.0}
        b={@pair.1}
        on.pick={@picked = (value.a, value.b)}
      />
      :list => <PairTable pairs={@every_pair}/>
    }
  </tabs.Panel>
}

view Method() {
  <ol class="method">
    <li>
      <h3>"Pick two teeth"</h3>
      "Each child gets one vote, for the tooth that they lost first. A lost tooth comes before one "
      "that's still there. If both are still there, that child doesn't vote."
    </li>
    <li>
      <h3>"Count the votes"</h3>
      "The tooth with more votes wins the pair. If it's a tie, or nobody could vote, then we can't "
      "tell, and the pair is marked uncertain."
    </li>
    <li>
      <h3>"Line them up"</h3>
      "Of the teeth that are left, the one that loses the fewest pairs falls next. It never skips "
      "past a tooth that beats it, unless their votes go round in a circle. That's the class's story. "
      "Your own can be quite different!"
    </li>
  </ol>
  <aside class="mystery-note">
    <h3>"What about mystery teeth?"</h3>
    "Lots of people know that a tooth came out, but not when. That's a mystery tooth, and it still "
    "counts! It came out before every tooth that's still there, so it gets those votes. You never "
    "have to guess. If you don't know which of two teeth went first, you just skip that vote. If you "
    "tick the box to say that your mystery teeth came last, your numbered teeth go before them. "
    "When nobody remembers which of two teeth went first, they're both marked uncertain."
  </aside>
}
