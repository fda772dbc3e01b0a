// The hairstyle, and the tools that the player works on it with.
import icons { Icon }
import ../art/hairstyle { Hairstyle, paint_hairstyle }
import ../art/stage { Stage, paint_stage }
import ../play
import ./canvas { Canvas }
import ./measures { Measures }
import ./pointer

live style = Hairstyle { braids: play.braids }

live position =
  "Braid {play.lens.braid + 1}, crossing {play.lens.crossing + 1} of {play.braid.crossings.size}"

pub view Bench() {
  <section class="panel bench" aria-label="The hairstyle">
    <div class="layers">
      <Canvas
        class="hair"
        aria-hidden="true"
        scene={@style}
        on.paint={paint_hairstyle(value.pen, value.extent, @style)}
      />
      <LensLayer/>
    </div>
    <div class="tools"><Stepper/></div>
    <Measures/>
  </section>
}

view LensLayer() {
  live scene = Stage { style: @style, lens: play.lens }

  <Canvas
    class="stage"
    role="slider"
    tabindex="0"
    aria-label="Lens"
    aria-valuemin="1"
    aria-valuemax={play.braid.crossings.size}
    aria-valuenow={play.lens.crossing + 1}
    aria-valuetext={@position}
    scene={@scene}
    on.paint={paint_stage(value.pen, value.extent, @scene)}
    on.pointerdown={pointer.press_stage(event)}
    on.pointermove={pointer.drag(event)}
    on.pointerup={play.let_go()}
    on.pointercancel={play.let_go()}
  />
}

view Stepper() {
  <div class="stepper">
    <button class="ghost icon small" aria-label="Toward the root" on.click={play.step_lens(-1)}>
      <Icon name={icons.chevron_left}/>
    </button>
    <p class="position">{@position}</p>
    <button class="ghost icon small" aria-label="Toward the tip" on.click={play.step_lens(1)}>
      <Icon name={icons.chevron_right}/>
    </button>
  </div>
}
