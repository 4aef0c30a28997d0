// The buttons that step through growing and pruning, and what the last step did.
import icons { Icon }
import ../rules/study { Study }
import ../state/player
import ../state/results
import ../story
import ../words

pub view Controls(study: Study) {
  live caption = if player.is_searching {
    story.searching(study.tree.node(player.examined).group)
  } else {
    story.caption(study, player.step)
  }

  <div class="controls">
    <button
      class="icon"
      aria-label="Step back"
      data-tip="Step back"
      data-tip-keys="B"
      disabled={player.step == 0 and not player.is_searching}
      on.click={player.back()}
    >
      <Icon name={icons.step_back}/>
    </button>
    <NextButton/>
    <button
      class="play"
      data-tip="Take the steps one after another"
      data-tip-keys="P"
      disabled={player.last_step == 0}
      on.click={player.play_or_pause()}
    >
      if player.is_playing {
        <Icon name={icons.pause}/>"Pause"
      } else {
        <Icon name={icons.play}/>"Play"
      }
    </button>
    <p class="caption" role="status" aria-live={if player.is_playing { "off" } else { "polite" }}>
      <strong>{@caption.title}</strong><span>{@caption.detail}</span>
    </p>
    <HeldError/>
  </div>
}

// In one column the errors' panel is far below, so this stays in view with the buttons.
view HeldError() {
  error = player.score?.held_aside else return

  <p class="held-error">
    "Held-aside error " <b>{words.about_dollars(error)}</b>
    if player.score_before?.held_aside is some(before) { ", {words.error_change(before, error)}" }
  </p>
}

view NextButton() {
  <button
    class="primary next"
    disabled={player.last_step == 0}
    on.click={if player.next_move is none { player.go_to(0) } else { player.forward() }}
  >
    match player.next_move {
      _ if player.is_searching => { <Icon name={icons.fast_forward}/>"Split now" }
      some(:split(_)) => { <Icon name={icons.sprout}/>"Grow a split" }
      some(:prune(_)) => { <Icon name={icons.scissors}/>"Prune a branch" }
      else => { <Icon name={icons.rotate_ccw}/>"Start again" }
    }
  </button>
}
