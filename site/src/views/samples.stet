// The side of the page where samples are ordered and kept.
import ../art/colors { color_of }
import ../art/swatch { Swatch, paint_swatch }
import ../play
import ../rules/braid { Braider, Measure, Sample, Setting, Speed, Thickness, average }
import ../rules/description { describe }
import ../rules/presses { Press, Presses }
import ./canvas { Canvas }

pub view Samples() {
  var setting = play.braids[0].setting
  live budget = play.game.id().level.sample_budget

  <section id="samples" class="panel samples" aria-label="Samples">
    if play.game.is_over() {
      <h2>"Their real habits"</h2>
    } else {
      <header>
        <h2>"Samples"</h2>
        <p class="budget" role="status">"{play.game.samples_left()} of {@budget} left"</p>
      </header>
      <p class="muted how">"Pick a speed and a thickness, then ask a student."</p>
      <SettingGrid setting={edit @setting}/>
    }
    for braider in Braider.all { <Student braider={braider} setting={@setting}/> }
  </section>
}

view SettingGrid(edit setting: Setting) {
  // In here the arrow keys choose a square, and don't move the lens.
  <fieldset
    class="settings"
    on.keydown={if event.key.starts_with("Arrow") { event.stop_propagation() }}
  >
    <legend class="sr-only">"Speed and thickness of the next sample"</legend>
    <span></span>
    for thickness in Thickness.all { <span aria-hidden="true">{thickness.label}</span> }
    for speed in Speed.all {
      <span class="speed" aria-hidden="true">{speed.label}</span>
      for thickness in Thickness.all {
        choice = Setting { speed, thickness }
        <SettingChoice
          choice={choice}
          is_chosen={@setting == choice}
          on.choose={@setting = choice}
        />
      }
    }
  </fieldset>
}

// Each square says which braid was made that way, and has a dot for each sample that was.
view SettingChoice(choice: Setting, is_chosen: Bool, on.choose) {
  <label class="setting">
    <input
      type="radio"
      name="setting"
      aria-label={choice.label()}
      checked={is_chosen}
      on.change={on.choose()}
    />
    if play.braids.find_where(braid => braid.setting == choice) is some(index) {
      "Braid {index + 1}"
    }
    <span class="dots">
      for i, sample in play.game.samples key i {
        if sample.braid.setting == choice {
          <i style.background-color={color_of(sample.braider)}></i>
        }
      }
    </span>
  </label>
}

view Student(braider: Braider, setting: Setting) {
  var presses = Presses()
  live hers = play.game.samples.filter(sample => sample.braider == braider)

  // A busy page hears of a press late, so this goes by when it was made.
  fn ask(event: PointerEvent) {
    press = Press {
      setting,
      ms: event.time_stamp.to_int_clamped(),
      is_second_click: event.click_count == 2,
    }

    if @presses.accept(press) { play.order(braider, setting) }
  }

  <article class="student {braider.name}" style.--student={color_of(braider)}>
    <header>
      <h3>{braider.label}</h3>
      if not play.game.is_over() {
        <button
          class="small"
          aria-label="Ask {braider.label}"
          disabled={play.game.samples_left() == 0}
          on.click={ask(event)}
        >
          "Ask for {setting.label()}"
        </button>
      }
    </header>
    if play.game.verdict is some(verdict) {
      <p class="habits">{describe(verdict.students[Int(braider)])}</p>
    } else if @hers.is_empty() {
      <p class="muted">"No sample from her yet."</p>
    }
    for i, sample in @hers key i { <SampleRow sample={sample}/> }
  </article>
}

view SampleRow(sample: Sample) {
  var done = 1
  live swatch = Swatch { sample, done: @done }

  // She braids it in front of the player, at the speed that was asked for.
  task braid_it {
    if Window.matches_media("(prefers-reduced-motion: reduce)") {
      @done = sample.braid.crossings.size
    }

    while @done < sample.braid.crossings.size {
      await sleep(Duration.from_ms(140 - 70 * sample.braid.setting.speed.notch))
      @done += 1
    }
  }

  <div class="sample">
    <Canvas
      aria-hidden="true"
      scene={@swatch}
      on.paint={paint_swatch(value.pen, value.extent, @swatch)}
    />
    <div>
      <p class="made">{sample.braid.setting.label()}</p>
      <dl>
        for measure in Measure.all {
          if average(sample.braid.crossings, measure) is some(points) {
            <div><dt>{measure.label}</dt><dd>{measure.show(points)}</dd></div>
          }
        }
      </dl>
    </div>
  </div>
}
