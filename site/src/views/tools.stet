// The buttons that move the lens and mark the braid under it.
import icons { Icon }
import ../art/colors { color_of }
import ../play
import ../rules/braid { Braider }
import ../rules/game { Review }

pub view Tools() {
  <div class="tools">
    <Stepper/>
    if play.review is some(review) { <Judgment review={review}/> } else { <Marker/> }
  </div>
}

view Stepper() {
  <div class="stepper">
    <button class="ghost icon small" aria-label="Toward the root" on.click={play.step_lens(-1)}>
      <Icon name={icons.chevron_left}/>
    </button>
    <p class="position">{play.position}</p>
    <button class="ghost icon small" aria-label="Toward the tip" on.click={play.step_lens(1)}>
      <Icon name={icons.chevron_right}/>
    </button>
  </div>
}

view Marker() {
  live stretch = play.marking.stretches[play.stretch_index]
  live first = @stretch.start + 1
  live last = play.marking.end_of(play.stretch_index)
  live span = if @first == @last { "{@first}" } else { "{@first}–{@last}" }

  <button
    class="small handover"
    disabled={play.lens.crossing == 0}
    on.click={play.toggle_handover()}
  >
    <Icon name={icons.pin}/>
    if play.marking.has_handover_at(play.lens.crossing) {
      "Remove handover"
    } else {
      "Mark handover"
    }
  </button>
  <div class="undo">
    <button
      class="ghost icon small"
      aria-label="Undo"
      disabled={not play.can_undo}
      on.click={play.undo()}
    >
      <Icon name={icons.undo_2}/>
    </button>
    <button
      class="ghost icon small"
      aria-label="Redo"
      disabled={not play.can_redo}
      on.click={play.redo()}
    >
      <Icon name={icons.redo_2}/>
    </button>
  </div>
  <div class="names" role="group" aria-labelledby="stretch">
    <span id="stretch">"Who did {@span}?"</span>
    <div class="students">
      for braider in Braider.all {
        <button
          class="small name"
          style.--student={color_of(braider)}
          aria-pressed={@stretch.braider == braider}
          on.click={play.name(braider)}
        >
          {braider.label}
        </button>
      }
    </div>
  </div>
  <button
    class="small sure"
    aria-pressed={@stretch.is_sure}
    disabled={@stretch.braider is none}
    on.click={play.toggle_sure()}
  >
    <Icon name={if @stretch.is_sure { icons.square_check } else { icons.square }}/>"I'm sure"
  </button>
}

view Judgment(review: Review) {
  at = play.lens.crossing

  <ul class="judgment">
    for (words, braider) in [
      ("Braided by", review.truth[at]),
      ("You said", review.answer[at]),
      ("The rival said", review.reading.hands[at]),
    ]
        key words {
      <li>"{words} " <b style.color={color_of(braider)}>{braider.label}</b></li>
    }
  </ul>
}
