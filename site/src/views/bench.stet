// The hairstyle, and the tools that the player works on it with.
import ../art/hairstyle { Hairstyle, paint_hairstyle }
import ../art/stage { Stage, paint_stage }
import ../play
import ./canvas { Canvas }
import ./measures { Measures }
import ./pointer
import ./tools { Tools }

live style = Hairstyle { braids: play.braids }

pub view Bench() {
  <section class="panel bench" aria-label="The hairstyle">
    <div class="layers">
      <Canvas
        class="hair"
        aria-hidden="true"
        scene={@style}
        on.paint={paint_hairstyle(value.pen, value.extent, @style)}
      />
      <LensLayer/>
    </div>
    <Tools/>
    <Measures/>
  </section>
}

view LensLayer() {
  live scene = Stage { style: @style, lens: play.lens, markings: play.game.markings }

  <Canvas
    class="stage"
    class.over-pin={pointer.is_over_pin}
    role="slider"
    tabindex="0"
    aria-label="Lens"
    aria-valuemin="1"
    aria-valuemax={play.braid.crossings.size}
    aria-valuenow={play.lens.crossing + 1}
    aria-valuetext={play.position}
    scene={@scene}
    on.paint={paint_stage(value.pen, value.extent, @scene)}
    on.pointerdown={pointer.press_stage(event)}
    on.pointermove={pointer.move_on_stage(event)}
    on.pointerup={pointer.release(event)}
    on.pointercancel={pointer.release(event)}
  />
}
