// The strip above the hairstyle, which says what to do next, and in the end gives the result.
import widgets/toasts
import ../play
import ../rules/advice { Advice, advise, suggests_being_sure }
import ../rules/game { Score, Sureness }
import ../session/new_challenge { new_challenge }

live advice = advise(play.game, play.lens)

pub view Banner() {
  <section class="panel banner" class.over={play.game.is_over()} aria-label="Progress">
    if play.game.verdict is some(verdict) {
      <Result
        score={verdict.score()}
        is_practice={play.game.is_practice()}
        sureness={play.game.sureness()}
      />
      <button class="primary" on.click={new_challenge(play.game.id().level)}>
        "Another hairstyle"
      </button>
    } else {
      <Coach/>
      <button class.primary={@advice is :practice | :hand_in} on.click={hand_in()}>
        "Hand in my answer"
      </button>
    }
  </section>
}

view Coach() {
  <div class="coach" role="status">
    <h2>{title(@advice)}</h2>
    <p class.warning={@advice == :practice}>
      {hint(@advice)}
      if @advice == :order {
        " "
        <button class="link to-samples" on.click={Window.scroll_to("samples")}>
          "Go to the samples"
        </button>
      }
    </p>
    if suggests_being_sure(play.game) {
      <p class="tip">"Sure of a stretch? Press “I'm sure”, and the lines learn from it."</p>
    }
  </div>
}

table title(advice: Advice) -> Str {
  :order                => "Three students braided this. Who did what?"
  :measure              => "Measure the braid"
  :mark                 => "Find the handovers"
  :name                 => "Name each stretch"
  :next_braid           => "Any more handovers here?"
  :practice or :hand_in => "Every crossing has a name"
}

table hint(advice: Advice) -> Str {
  :order      => "Start by asking Amara, Noor and Zuri each for a sample, to learn their habits."
  :measure    => "Drag the lens from the root to the tip, and its readings fill the chart."
  :mark       => "Put the lens where the dots jump to a new level, and mark a handover."
  :name       => "Put the lens on a stretch. Whose lines lie nearest to its gray bars?"
  :next_braid => "A braid has three to five turns. When you're content, press on another braid."
  :practice   => "This would be a practice game. To count, it needs samples from at least two students."
  :hand_in    => "Hand it in when you're ready, and see how a statistical reading does."
}

fn hand_in() {
  play.hand_in()
  if not play.game.is_over() {
    toasts.show(
      "Every stretch needs a name first. The lens is now on one that has none.",
      kind: :warning,
    )
  }
}

view Result(score: Score, is_practice: Bool, sureness: Sureness?) {
  <div class="result" role="status">
    <h2>
      if is_practice { "A practice game." } else { {headline(score)} }
    </h2>
    <p>
      "You "
      <b>"{score.player}"</b>
      " · Rival "
      <b>"{score.rival}"</b>
      " · of {score.out_of} crossings"
    </p>
    if is_practice {
      <p class="why">
        "It doesn't count: with samples from fewer than two students, the rival can't tell them apart."
      </p>
    }
    if sureness is some(counts) and counts.sure > 0 { <p class="lesson">{lesson(counts)}</p> }
  </div>
}

fn lesson(sureness: Sureness) -> Text {
  verb = if sureness.right == 1 { "was" } else { "were" }
  "You were sure of {sureness.sure.with_noun("crossing", "crossings")}, and {sureness.right} {verb} right."
}

expect lesson(Sureness { sure: 1, right: 1 }) == "You were sure of 1 crossing, and 1 was right."
expect lesson(Sureness { sure: 2, right: 0 }) == "You were sure of 2 crossings, and 0 were right."

fn headline(score: Score) -> Str {
  if score.player == score.out_of { return "Every crossing right!" }
  match score.outcome() {
    :won => "You out-read the rival!"
    :drawn => "A dead heat."
    :lost => "The rival read it better."
  }
}

expect headline(Score { player: 144, rival: 144, out_of: 144 }) == "Every crossing right!"
expect headline(Score { player: 101, rival: 100, out_of: 144 }) == "You out-read the rival!"
expect headline(Score { player: 100, rival: 100, out_of: 144 }) == "A dead heat."
expect headline(Score { player: 99, rival: 100, out_of: 144 }) == "The rival read it better."
