// The scores, braid by braid.
import fields
import extra/data_table
import ../rules/game { Outcome, Score, Verdict }
import ../rules/tally { tally_of }
import ../session/store

data Line { braid: Text, player: Int, rival: Int, out_of: Int }
Line is fields.Fields

fn line(braid: Str, score: Score) -> Line {
  Line { braid, player: score.player, rival: score.rival, out_of: score.out_of }
}

fn tally(outcome: Outcome) -> Size { tally_of(store.notebook, outcome) }

pub view Scores(verdict: Verdict) {
  live lines = List.filled_by(
    verdict.reviews.size,
    i => line("Braid {i + 1}", verdict.reviews[i].score()),
  ) + [line("In all", verdict.score())]
  live columns = [
    data_table.column("braid", "Braid", sortable: false),
    data_table.column("player", "You", sortable: false, numeric: true),
    data_table.column("rival", "Rival", sortable: false, numeric: true),
    data_table.column("out_of", "Of", sortable: false, numeric: true),
  ]
  live table = data_table.table(@lines, it => it.braid, @columns)

  <section class="panel scores">
    <h2>"Crossings assigned correctly"</h2>
    <data_table.Table table={@table} label="Scores" cards={false}/>
    <p>
      "The rival is a statistical reading. It measured every crossing, but knew the students only from your samples."
    </p>
    <p class="tally">
      "Your recent games: {tally(:won)} won, {tally(:drawn)} drawn, {tally(:lost)} lost."
    </p>
  </section>
}
