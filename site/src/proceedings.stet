// A meeting as it's played: what the chair says, the buttons that step through it, and the minutes.
import icons { Icon }
import ./dishes { Saucer }
import ./evening
import ./meeting { Meeting }
import ./narration { narrate }
import ./playback
import ./voting { Vote }
import ./wording { describe_vote, score }

pub view Proceedings(meeting: Meeting) {
  <p class="narration" role="status">{narrate(evening.party, meeting, playback.scene)}</p>
  <div class="desk">
    <Controls meeting={meeting}/>
    <ol class="minutes" class.roomy={dishes.has_numbered_marks} aria-label="Minutes">
      for round, vote in meeting.votes key round { <Minute round={round} vote={vote}/> }
    </ol>
  </div>
}

view Controls(meeting: Meeting) {
  <div class="controls">
    <button
      class="icon"
      aria-label="Previous vote"
      disabled={playback.scene is :lobby}
      on.click={playback.show(meeting.before(playback.scene))}
    >
      <Icon name={icons.chevron_left}/>
    </button>
    <button
      class="primary"
      on.click={if playback.is_playing { playback.pause() } else { playback.play() }}
    >
      if playback.is_playing {
        <Icon name={icons.pause}/>"Pause"
      } else if playback.scene is :crowned {
        <Icon name={icons.rotate_ccw}/>"Replay"
      } else {
        <Icon name={icons.play}/>"Play"
      }
    </button>
    <button
      class="icon"
      aria-label="Next vote"
      disabled={playback.scene is :crowned}
      on.click={playback.show(meeting.after(playback.scene))}
    >
      <Icon name={icons.chevron_right}/>
    </button>
  </div>
}

view Minute(round: Int, vote: Vote) {
  live is_counted = playback.scene.has_counted(round)

  <li>
    <button
      class="plain"
      aria-label={
        if @is_counted { "Vote {round + 1}: {describe_vote(vote)}" } else { "Vote {round + 1}" }
      }
      data-tip={if @is_counted { describe_vote(vote) }}
      aria-current={if playback.scene.round() == round { "step" }}
      on.click={playback.show(:crossing(round))}
    >
      <small>"Vote {round + 1}"</small>
      <span class="result">
        if @is_counted {
          <Saucer dinner={vote.winner}/> " {score(vote)} " <Saucer dinner={vote.loser}/>
        } else {
          "…"
        }
      </span>
    </button>
  </li>
}
