// Every pair of teeth as one square, laid out like a chart of the distances between towns.
import ./pairs { Pair, outcome }
import ./teeth { Tooth }
import ./votes { Tally, Verdict }

const cell_width = 37
const cell_height = 26

pub view Chart(teeth: [Tooth], pairs: [Pair], a: Tooth, b: Tooth, on.pick: Pair) {
  <div class="scroller">
    <svg
      viewBox="-2 -2 870 524"
      role="img"
      aria-label="A chart of the pairs. The table has the same votes."
    >
      for at, tooth in teeth key at {
        <text
          class="tooth"
          class.picked={tooth == a or tooth == b}
          x={at * cell_width + 4}
          y={at * cell_height + 12}
        >
          {tooth.short_label()}
        </text>
      }
      for at, pair in pairs key at {
        <Cell
          pair={pair}
          is_picked={(pair.a, pair.b) == (a, b) or (pair.b, pair.a) == (a, b)}
          on.pick={on.pick(pair)}
        />
      }
    </svg>
  </div>
  <ul class="legend">
    for verdict in Verdict.all { <li data-verdict={verdict.name}>{outcome(verdict)}</li> }
  </ul>
  <p class="muted">
    "Each square compares the tooth at the top of its column (A) with the tooth at the end of its row (B). "
    "A paler square is a closer vote. Click one to see who voted."
  </p>
}

// Clicking a square is a shortcut. From the keyboard, the ballot's two menus reach every pair.
view Cell(pair: Pair, is_picked: Bool, on.pick) {
  <g
    class="cell"
    role="presentation"
    class.picked={is_picked}
    data-pair="{pair.a.name} {pair.b.name}"
    data-verdict={pair.votes.verdict().name}
    transform="translate({pair.column * cell_width} {pair.row * cell_height})"
    on.click={on.pick()}
  >
    <rect
      width={cell_width - 2}
      height={cell_height - 2}
      rx="6"
      fill-opacity={strength(pair.votes)}
    />
    <text x="17.5" y="12">{score(pair.votes)}</text>
  </g>
}

fn strength(votes: Tally) -> F64 {
  if votes.verdict().is_uncertain { return 1.0 }
  0.2 + 0.8 * F64((votes.first - votes.second).abs()) / F64(votes.first + votes.second)
}

fn score(votes: Tally) -> Text {
  if votes.verdict().is_uncertain { "?" } else { "{votes.first}–{votes.second}" }
}
