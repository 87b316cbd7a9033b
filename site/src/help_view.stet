// The rules, in a player's words.
import widgets/dialog
import widgets/shortcuts
import ./keys
import ./rules/derby { largest_flick, prize_for_first, refill, smallest_flick }
import ./rules/motion { dry_grip, wet_grip }
import ./rules/weather { mist_per_shower }

pub view Help(on.close) {
  <dialog.Dialog aria-label="How to play" class="help dark" on.close={on.close()}>
    <h2 tabindex="-1" autofocus>"How to play"</h2>
    <div>
      <Rule title="Heats">"A derby has 2, 4 or 6 heats. Set “Heats” before the first flick."</Rule>
      <Rule title="Flick">
        "In each heat you both flick one drop, of {smallest_flick} to "
        "{largest_flick} units, above the dotted line, and not too close together. "
        "Then the rain starts, and the drops race."
      </Rule>
      <Rule title="Run">
        "A drop clings until it’s over {dry_grip} units, or over {wet_grip} on a wet trail. Mist adds "
        "up to {mist_per_shower} a heat while it waits. It veers toward beads and swallows them."
      </Rule>
      <Rule title="Follow">
        "Dry glass costs a drop water, which stays behind as a trail. Later drops swerve onto "
        "trails, where they run faster and lose nothing."
      </Rule>
      <Rule title="Take">
        "When rival drops meet, the larger one’s owner takes both. Equal rivals turn clear, and "
        "clear water takes the color of any drop that touches it. "
        "Try chasing your rival down their own trail."
      </Rule>
      <Rule title="Score">
        "A drop that comes down over a cup scores its water times the cup’s number. After each heat "
        "the cups move and your dropper gets {refill} units, and {prize_for_first} more if you were "
        "first to the sill."
      </Rule>
      <Rule title="By link">
        "To play from two places, have Teal played by “A friend by link”. When it’s your friend’s "
        "turn, copy the link and send it. They open it, flick, and send one back. This browser keeps "
        "the derby while you wait. Send the last link too, so that they see the finish."
      </Rule>
    </div>
    <details>
      <summary>"Keys"</summary>
      <p>"These work while the window has the focus. Hold Shift to aim finely."</p>
      <shortcuts.Sheet commands={keys.main_commands}/>
    </details>
    <footer><button class="primary" on.click={on.close()}>"Back to the window"</button></footer>
  </dialog.Dialog>
}

view Rule(title: Str, children: view()) {
  <p class="rule"><b>{title}</b><span>children()</span></p>
}
