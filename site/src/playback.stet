// How far the meeting has got, and the timers that move it on.
import ./evening
import ./meeting { Scene }
import ./voting { Vote }

pub var scene = Scene.lobby
pub var is_playing = false
pub live current_vote: Vote? = evening.meeting?.vote_in(@scene)

pub fn rewind() { show(:lobby) }

pub fn show(next: Scene) {
  @is_playing = false
  @scene = next
}

pub fn play() {
  if @scene is :crowned { @scene = :lobby }
  @is_playing = true
}

pub fn pause() { @is_playing = false }

// The wait gives the friends time to finish walking.
task count_the_floor {
  restart on @scene

  :crossing(round) = copy @scene else return
  await sleep(2s)
  @scene = :counted(round)
}

task call_the_next_vote {
  run while @is_playing and @scene is not :crossing(_)
  restart on @scene

  await sleep(if @scene is :lobby { 1s } else { 2s })
  meeting = copy (evening.meeting else return)
  @scene = meeting.after(@scene)
  if @scene is :crowned { pause() }
}
