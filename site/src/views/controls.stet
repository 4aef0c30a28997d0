// The buttons that step through growing and pruning, and what the last step did.
import icons { Icon }
import ../player
import ../rules/study { Study }
import ../story

pub view Controls(study: Study) {
  caption = story.caption(study, min(player.step, player.last_step))

  <div class="controls">
    <button
      class="icon"
      aria-label="Step back"
      disabled={player.step == 0}
      on.click={player.back()}
    >
      <Icon name={icons.step_back}/>
    </button>
    <button
      class="primary next"
      on.click={if player.next_move is none { player.go_to(0) } else { player.forward() }}
      disabled={player.last_step == 0}
    >
      match player.next_move {
        some(:split(_)) => { <Icon name={icons.sprout}/> "Grow a split" }
        some(:prune(_)) => { <Icon name={icons.scissors}/> "Prune a branch" }
        else => { <Icon name={icons.rotate_ccw}/> "Start again" }
      }
    </button>
    <p class="caption" role="status">
      <strong>{caption.title}</strong><span>{caption.detail}</span>
    </p>
  </div>
}
