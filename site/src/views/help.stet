// The rules, and the keys.
import widgets/dialog
import widgets/shortcuts
import ../commands { commands }
import ../rules/challenge { sample_size, shortest_turn }

pub view Help(on.close) {
  <dialog.Dialog class="help" aria-label="How to play" on.close={on.close()}>
    <h2 tabindex="-1" autofocus>"How to play"</h2>
    <p>
      "You teach braiding. Three students have shared one hairstyle, and dare you to tell who did "
      "what. Each has her own habits of "
      <b>"tension"</b> ", "
      <b>"spacing"</b>
      " and "
      <b>"drift"</b>
      ", which wobble from one crossing to the next, and are new in every challenge."
    </p>
    <ol>
      <li>
        <b>"Order samples. "</b>
        "Each has {sample_size} crossings. Speed and thickness change each student in her own way, "
        "so a sample says most about the braid that was made like it. You can't cover them all."
      </li>
      <li>
        <b>"Measure. "</b>
        "Drag the lens along a braid. The chart gets a dot for each crossing, and has a colored line "
        "for what to expect of each student there. It's dashed if you've seen nothing of hers at this "
        "speed and thickness, and the whisker at its end shows how far off it may be."
      </li>
      <li>
        <b>"Mark. "</b>
        "Put the lens on the first crossing by new hands, and mark a handover. Drag its pin to adjust "
        "it, and name every stretch."
      </li>
      <li>
        <b>"Be sure, if you like. "</b>
        "Press “I'm sure” on a named stretch, and her lines learn from its measured crossings, on "
        "every braid. Nothing checks that you're right, so a wrong sure stretch misleads the lines. "
        "Press again to take it back. It's no sample, and changes neither score."
      </li>
      <li>
        <b>"Hand in. "</b>
        "You score a point for each crossing that you give to the right student. So does your rival, "
        "a statistical reading that knows the students only from the samples you ordered. You can "
        "then switch the lines to their real habits."
      </li>
    </ol>
    <p>
      <b>"Practice: "</b>
      "a game that's handed in with samples from fewer than two students is scored, but is left "
      "out of your tally. The rival can't tell apart two students that it has never seen."
    </p>
    <p>
      <b>"What the rival doesn't know: "</b>
      "everyone works on every braid, a braid has three to five turns, and no turn is shorter than "
      "{shortest_turn} crossings."
    </p>
    <p>
      <b>"Carry on elsewhere: "</b>
      "during play, “Copy my game” copies a link that holds your samples, marks and measurements. "
      "Open it on your other device, and go on from there. “Copy link” gives just the hairstyle, "
      "for a friend."
    </p>
    <details>
      <summary>"Keys"</summary>
      <shortcuts.Sheet commands={commands}/>
    </details>
    <footer><button class="primary" on.click={on.close()}>"Back to the braids"</button></footer>
  </dialog.Dialog>
}
