// The vote on one pair of teeth, in which each child stands in exactly one place.
import ./lesson
import ./mouth { Smile }
import ./pairs { outcome }
import ./teeth { Tooth }
import ./tug { Tug }
import ./votes { Vote, tally, vote }

table side_title(side: Vote) -> Str {
  :first         => "Lost A first"
  :second        => "Lost B first"
  :order_unknown => "Lost both, order unknown, so no vote"
  :both_in_place => "Both in place, so no vote"
}

pub view Ballot(a: Tooth, b: Tooth, on.pick: (Tooth, Tooth)) {
  live verdict = tally(lesson.histories, a, b).verdict()

  // A tooth can't be compared with itself, so choosing the other one swaps the two.
  <div class="ballot">
    <ToothChoice
      label="Tooth A"
      tooth={a}
      on.pick={on.pick((value, if value == b { a } else { b }))}
    />
    <ToothChoice
      label="Tooth B"
      tooth={b}
      on.pick={on.pick((if value == a { b } else { a }, value))}
    />
    <p class="outcome" class.uncertain={@verdict.is_uncertain} role="status">{outcome(@verdict)}</p>
    <Tug a={a} b={b}/>
    for side in Vote.all {
      voters = lesson.children.filter(child => vote(child.history, a, b) == side)
      <div class="voters" data-side={side.name}>
        <h3>"{side_title(side)}: {voters.size}"</h3>
        <ul>
          for child in voters {
            <li><Smile child={child}/><span class="name">{child.name.text}</span></li>
          }
        </ul>
      </div>
    }
  </div>
}

view ToothChoice(label: Str, tooth: Tooth, on.pick: Tooth) {
  <label>
    {label}
    <select value={tooth} on.change={on.pick(value)}>
      for choice in Tooth.all { <option value={choice.name}>{choice.title()}</option> }
    </select>
  </label>
}
