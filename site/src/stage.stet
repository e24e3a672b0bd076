// The giant grin, with its caption and its controls.
import icons { Icon }
import ./captions { caption }
import ./grin { Grin }
import ./guesses { answer }
import ./lesson
import ./player
import ./tug { Tug }

pub view Stage() {
  live words = caption(player.scene, lesson.children.size, lesson.steps.size)

  <section class="stage" aria-label="The giant grin">
    <div class="face"><Grin/></div>
    <div class="desk">
      <Controls/>
      <div class="caption" role="status">
        // The key has a screen reader say the line again when two guesses get the same one.
        if player.guessed is some(guessed) and player.scene is :fallen(place, step) {
          <div key={place} class="answer">{answer(lesson.histories, step.tooth, guessed)}</div>
        }
        <h2>{@words.heading}</h2>
        <p>{@words.detail}</p>
      </div>
      if player.spotlight is :pair(a, b) { <div class="votes"><Tug a={a} b={b}/></div> }
    </div>
  </section>
}

view Controls() {
  <div class="controls">
    <button
      class="icon ghost"
      aria-label="Step back"
      disabled={player.beat == 0}
      on.click={player.go_to(player.beat - 1)}
    >
      <Icon name={icons.step_back}/>
    </button>
    <button
      class="primary play"
      disabled={player.last_beat == 0}
      on.click={if player.is_playing { player.pause() } else { player.play() }}
    >
      if player.is_playing {
        <Icon name={icons.pause}/>"Pause"
      } else if player.scene == :finished {
        <Icon name={icons.rotate_ccw}/>"Again"
      } else {
        <Icon name={icons.play}/>"Play"
      }
    </button>
    <button
      class="icon ghost"
      aria-label="Step forward"
      disabled={player.beat >= player.last_beat}
      on.click={player.go_to(player.beat + 1)}
    >
      <Icon name={icons.step_forward}/>
    </button>
  </div>
}
