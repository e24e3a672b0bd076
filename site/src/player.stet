// Where the show has got to, and whether it's playing.
import ./lesson
import ./show

pub var beat: Size = 0
pub var is_playing = false

pub live last_beat = show.last_beat(lesson.steps)
pub live scene = show.scene_at(lesson.steps, @beat)
pub live spotlight = @scene.spotlight()

task advance {
  run while @is_playing

  while @beat < @last_beat {
    await sleep(@scene.duration())
    @beat += 1
  }

  @is_playing = false
}

// A different class has a different order, so its show starts from the top.
task start_over {
  restart on lesson.histories

  go_to(0)
}

pub fn play() {
  if @beat >= @last_beat { @beat = 0 }
  @is_playing = true
}

pub fn pause() { @is_playing = false }

pub fn go_to(wanted: Int) {
  @is_playing = false
  @beat = wanted.clamp(0, @last_beat)
}
