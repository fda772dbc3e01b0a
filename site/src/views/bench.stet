// The hairstyle, and the tools that the player works on it with.
import ../art/hairstyle { Hairstyle, paint_hairstyle }
import ../art/stage { Stage, paint_stage }
import ../play
import ../rules/braid { Braider }
import ../rules/challenge { braid_count }
import ./canvas { Canvas }
import ./measures { Measures }
import ./pointer { DragCanvas }
import ./tools { Tools }

const dyeing_ms = 1800.0

// After the verdict, the students' colors run down the braids. This goes from 0 to 1.
var dyed = 0.0

live style = Hairstyle { braids: play.braids, revealed: List.filled_by(braid_count, revealed_on) }

fn revealed_on(index: Int) -> List<Braider> {
  verdict = play.game.verdict else return []
  truth = verdict.reviews[index].truth
  truth[..(F64(truth.size) * @dyed).to_int_clamped(0, truth.size)]
}

task dye_the_hair {
  restart on play.game.id(), play.game.is_over()

  @dyed = if Window.matches_media("(prefers-reduced-motion: reduce)") { 1.0 } else { 0.0 }
  if not play.game.is_over() { return }
  start = await Window.next_frame()
  while @dyed < 1.0 { @dyed = (await Window.next_frame() - start) / dyeing_ms }
}

pub view Bench() {
  <section class="panel bench" class.playing={not play.game.is_over()} aria-label="The hairstyle">
    <div class="layers">
      <Canvas
        class="hair"
        aria-hidden="true"
        scene={@style}
        on.paint={paint_hairstyle(value.pen, value.extent, @style)}
      />
      <LensLayer/>
    </div>
    <Tools/>
    <Measures key={play.game.id()}/>
  </section>
}

view LensLayer() {
  live scene = Stage {
    style: @style,
    lens: play.lens,
    markings: play.game.markings,
    verdict: play.game.verdict,
  }

  <DragCanvas
    place={:stage}
    class="stage"
    role="slider"
    tabindex="0"
    aria-label="Lens"
    aria-valuemin="1"
    aria-valuemax={play.braid.crossings.size}
    aria-valuenow={play.lens.crossing + 1}
    aria-valuetext={play.position}
    scene={@scene}
    on.paint={paint_stage(value.pen, value.extent, @scene)}
  />
}
