import ./art/stage { Stage, paint_stage }
import ./play
import ./views/canvas { Canvas }
import ./views/samples { Samples }

live scene = Stage { braids: play.braids }

view Page() {
  <div class="school">
    <header class="masthead"><h1>"Whose Hands Braided This"</h1></header>
    <main>
      <div class="panel">
        <Canvas
          class="stage"
          role="img"
          aria-label="The hairstyle"
          scene={@scene}
          on.paint={paint_stage(value.pen, value.extent, @scene)}
        />
      </div>
      <Samples/>
    </main>
  </div>
}
