// Each child's own smile, beside the giant grin.
import icons { Icon }
import ./classroom { Child }
import ./editor
import ./glide
import ./groups { Grouping, groups_of }
import ./lesson
import ./mouth { Smile }
import ./player

table Arrangement | label: Str {
  by_name         | "Name"
  by_gaps         | "Gaps"
  by_symmetry     | "Symmetry"
  by_history      | "History"
}

table Depth | label: Str              | teeth: Size {
  one       | "the first tooth"       | 1
  two       | "the first two teeth"   | 2
  four      | "the first four teeth"  | 4
  whole     | "every tooth, in order" | 20
}

var arrangement = Arrangement.by_name
var depth = Depth.two

live grouping: Grouping = match @arrangement {
  :by_name => :everyone
  :by_gaps => :gaps
  :by_symmetry => :symmetry
  :by_history => :history(@depth.teeth)
}

live shown_groups = groups_of(lesson.children, @grouping)

action regroup(new_arrangement: Arrangement, new_depth: Depth) {
  restart if running

  places = glide.measure()
  (@arrangement, @depth) = (new_arrangement, new_depth)
  await next_draw()
  glide.slide_from(places)
}

pub view Gallery() {
  <section class="gallery" aria-label="Each child's smile">
    <GroupingChoices/>
    <div class="groups" tabindex="-1">
      if lesson.children.is_empty() { <NobodyYet/> }
      for group in @shown_groups {
        <div class="group">
          <header>
            <h3>{group.label.text()}</h3>
            <span
              class="size"
              role="img"
              aria-label={group.members.size.with_noun("smile", "smiles")}
            >
              <Icon name={icons.user_round}/>"{group.members.size}"
            </span>
          </header>
          <ul>
            for child in group.members { <Portrait child={child}/> }
          </ul>
        </div>
      }
    </div>
  </section>
}

view GroupingChoices() {
  <div class="choices">
    <span id="group-by">"Group by"</span>
    <div class="segmented" role="group" aria-labelledby="group-by">
      for choice in Arrangement.all {
        <button aria-pressed={@arrangement == choice} on.click={regroup(choice, @depth)}>
          {choice.label}
        </button>
      }
    </div>
    if @arrangement == :by_history {
      <label for="depth">"Match on"</label>
      <select id="depth" value={@depth} on.change={regroup(@arrangement, value)}>
        for choice in Depth.all { <option value={choice.name}>{choice.label}</option> }
      </select>
    }
  </div>
}

view NobodyYet() {
  <div class="group nobody">
    <h3>"No smiles here yet"</h3>
    <p class="muted">
      "Take turns at the screen. The smiles are kept in this browser, and sent nowhere."
    </p>
    <button on.click={editor.add_smile()}>"Add the first smile"</button>
  </div>
}

view Portrait(child: Child) {
  live vote = player.spotlight.vote_of(child.history)

  <li class="portrait" data-glide={child.id} data-vote={@vote?.name}>
    <button
      class="plain"
      aria-label="{child.name.text}'s smile"
      on.click={editor.change_smile(child)}
    >
      <Smile child={child}/>
      <span class="name">{child.name.text}</span>
    </button>
    if @vote is some(letter) {
      <b class="letter" data-letter={letter.name}>{letter.text()}</b>
    }
  </li>
}
