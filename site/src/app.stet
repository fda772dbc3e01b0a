import ./art/stage { Stage, paint_stage }
import ./rules/challenge { ChallengeId }
import ./rules/game { Game }
import ./views/canvas { Canvas }

var current = Game(ChallengeId { number: 1, level: :beginners })

live scene = Stage { braids: @current.braids() }

view Page() {
  <main class="dark">
    <h1>"Whose Hands Braided This"</h1>
    <Canvas
      class="stage"
      role="img"
      aria-label="The hairstyle"
      scene={@scene}
      on.paint={paint_stage(value.pen, value.extent, @scene)}
    />
  </main>
}
