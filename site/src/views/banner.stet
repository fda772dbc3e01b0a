// The strip above the hairstyle, which takes the player's answer and then gives the result.
import widgets/toasts
import ../play
import ../rules/game { Score }
import ../session

pub view Banner() {
  <section class="panel banner" class.over={play.game.is_over()} aria-label="Progress">
    if play.game.verdict is some(verdict) {
      <Result score={verdict.score()}/>
      <button class="primary" on.click={session.new_challenge(play.game.id().level)}>
        "Another hairstyle"
      </button>
    } else {
      <button class="primary" on.click={hand_in()}>"Hand in my answer"</button>
    }
  </section>
}

fn hand_in() {
  play.hand_in()
  if not play.game.is_over() {
    toasts.show(
      "Every stretch needs a name first. The lens is now on one that has none.",
      kind: :warning,
    )
  }
}

view Result(score: Score) {
  <div class="result" role="status">
    <h2>{headline(score)}</h2>
    <p>
      "You "
      <b>"{score.player}"</b>
      " · Rival "
      <b>"{score.rival}"</b>
      " · of {score.out_of} crossings"
    </p>
  </div>
}

fn headline(score: Score) -> Str {
  if score.player == score.out_of { return "Every crossing right!" }
  match score.outcome() {
    :won => "You out-read the rival!"
    :drawn => "A dead heat."
    :lost => "The rival read it better."
  }
}

expect headline(Score { player: 144, rival: 144, out_of: 144 }) == "Every crossing right!"
expect headline(Score { player: 101, rival: 100, out_of: 144 }) == "You out-read the rival!"
expect headline(Score { player: 100, rival: 100, out_of: 144 }) == "A dead heat."
expect headline(Score { player: 99, rival: 100, out_of: 144 }) == "The rival read it better."
