// Whether the meeting is playing, and the timers that move it on.
import ./evening
import ./meeting { Scene }
import ./voting { Vote }

pub var is_playing = false
pub live scene: Scene = evening.sitting.scene
pub live current_vote: Vote? = evening.sitting.current_vote()

pub fn show(next: Scene) {
  @is_playing = false
  evening.show_scene(next)
}

pub fn play() {
  if @scene is :crowned { evening.show_scene(:lobby) }
  @is_playing = true
}

pub fn pause() { @is_playing = false }

// The wait gives the friends time to finish walking.
task count_the_floor {
  restart on @scene

  :crossing(round) = copy @scene else return
  await sleep(2s)
  evening.show_scene(:counted(round))
}

task call_the_next_vote {
  run while @is_playing and @scene is not :crossing(_)
  restart on @scene

  await sleep(if @scene is :lobby { 1s } else { 2s })
  meeting = copy (evening.meeting else return)
  evening.show_scene(meeting.after(@scene))
  if @scene is :crowned { pause() }
}
