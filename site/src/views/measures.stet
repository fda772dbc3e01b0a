// What the lens has found on its braid, as figures and as a chart.
import ../art/chart { Chart, paint_chart }
import ../art/colors { color_of }
import ../play
import ../rules/braid { Braider, Measure, average }
import ../rules/guide { Guide, guides_for, real_guides }
import ./pointer { DragCanvas }

live estimated = guides_for(play.game, play.lens)
live real = play.game.verdict.map(verdict => real_guides(verdict, play.braid.setting)) else []

pub view Measures() {
  var shows_real = false
  live guides = if @shows_real and play.game.is_over() { @real } else { @estimated }
  live scene = Chart {
    braids: play.braids,
    lens: play.lens,
    guides: @guides,
    in_scale: @estimated + @real,
    marking: play.marking,
    review: play.review,
  }

  <div class="measures">
    <Readout/>
    <DragCanvas
      place={:chart}
      class="chart"
      class.with-odds={play.game.is_over()}
      role="img"
      aria-label="The measured crossings of braid {play.lens.braid + 1}, beside the students' lines"
      scene={@scene}
      on.paint={paint_chart(value.pen, value.extent, @scene)}
    />
  </div>
  if play.game.is_over() { <LineSwitch shows_real={edit @shows_real}/> }
  <Legend guides={@guides}/>
}

view LineSwitch(edit shows_real: Bool) {
  <div class="switch">
    <span id="lines-show">"The lines show"</span>
    <div class="segmented" role="group" aria-labelledby="lines-show">
      <button class="small" aria-pressed={not @shows_real} on.click={@shows_real = false}>
        "Your estimate"
      </button>
      <button class="small" aria-pressed={@shows_real} on.click={@shows_real = true}>
        "Real habits"
      </button>
    </div>
  </div>
}

view Readout() {
  live crossing = play.braid.crossings[play.lens.crossing]
  live stretch = play.lens.measured_between(
    play.braid.crossings,
    play.marking.stretches[play.stretch_index].start,
    play.marking.end_of(play.stretch_index),
  )

  <dl class="readout">
    for measure in Measure.all {
      <div>
        <dt>{measure.label}</dt>
        <dd class="here">{measure.show(F64(@crossing.points(measure)))}</dd>
        if average(@stretch, measure) is some(points) {
          <dd class="average">"stretch {measure.show(points)}"</dd>
        }
      </div>
    }
    if play.review is some(review) {
      favorite = review.reading.hands[play.lens.crossing]
      percent = review.reading.odds[play.lens.crossing][Int(favorite)] * 100.0
      <div class="odds">
        <dt>"Rival's odds"</dt><dd class="here">"{favorite.label} {percent.to_fixed(0)}%"</dd>
      </div>
    }
  </dl>
}

view Legend(guides: List<Guide>) {
  <ul class="legend" aria-label="The chart's lines">
    for braider in Braider.all {
      <li class="guide" style.--student={color_of(braider)}>
        if guides.first_where(guide => guide.braider == braider) is some(guide) {
          <GuideKey guide={guide}/>
        } else {
          <span><b>{braider.label}</b>" " <span class="basis">"no evidence"</span></span>
        }
      </li>
    }
    <li class="signs">
      <span class="bar"><i></i>"Average of a stretch"</span>
      <span class="whisker"><i></i>"Doubt in a line, ±1 s.d."</span>
    </li>
  </ul>
}

view GuideKey(guide: Guide) {
  figures = Measure.all.map(it => it.show(guide.line(it).points)).join(", ")
  doubts = Measure.all.map(it => it.show_doubt(guide.line(it).doubt)).join(", ")

  <i class.dashed={not guide.is_exact}></i>
  <span>
    <b>{guide.braider.label}</b>
    " "
    <span class="figures">{figures}</span>
    " "
    <small>
      match guide.basis {
        :evidence(count) => {
          <span class="basis">"on {count.with_noun("crossing", "crossings")}"</span>
          " · "
          <span class="doubts">"± {doubts}"</span>
        }
        :real_habits => <span class="basis">"her real habits"</span>
      }
    </small>
  </span>
}
