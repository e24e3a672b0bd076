// Where the show has got to, and whether it's playing.
import ./guesses { beat_after_guess }
import ./lesson
import ./show
import ./teeth { Tooth }

pub var beat: Size = 0
pub var is_playing = false

// The tooth that a child pressed, if that's what brought the show to this beat.
pub var guessed: Tooth? = none

pub live last_beat = show.last_beat(lesson.steps)
pub live scene = show.scene_at(lesson.steps, @beat)
pub live spotlight = @scene.spotlight()

task advance {
  run while @is_playing

  while @beat < @last_beat {
    await sleep(@scene.duration())
    move_to(@beat + 1)
  }

  @is_playing = false
}

// A different class has a different order, so its show starts from the top. The histories are
// listed by name, so a change of name does this too if it puts them in another order.
task start_over {
  restart on lesson.histories

  go_to(0)
}

// Any change to the class takes the line away, even a change of name that doesn't restart the show.
task forget_guess {
  restart on lesson.children

  @guessed = none
}

fn move_to(beat: Size) {
  if beat != @beat { @guessed = none }
  @beat = beat
}

pub fn play() {
  if @beat >= @last_beat { move_to(0) }
  @is_playing = true
}

pub fn pause() { @is_playing = false }

pub fn go_to(wanted: Int) {
  @is_playing = false
  move_to(wanted.clamp(0, @last_beat))
}

pub fn can_guess(tooth: Tooth) -> Bool {
  not @is_playing and beat_after_guess(lesson.steps, @beat, tooth) is not none
}

pub fn guess(tooth: Tooth) {
  // Only these functions change the class, and so its votes and its order.
  claim lesson.save never called and lesson.remove never called and lesson.clear never called
  claim lesson.choose never called and lesson.invent_another never called

  if @is_playing { return }
  move_to(beat_after_guess(lesson.steps, @beat, tooth) else return)
  @guessed = tooth
}
