// How the page works, and its shortcuts.
import widgets/dialog
import widgets/shortcuts
import ../rules/trials { trial_count }
import ../state/commands

pub view Help(on.close) {
  <dialog.Dialog class="help" aria-label="How it works" on.close={on.close()}>
    <div class="columns">
      <section class="wide">
        <h2 tabindex="-1" autofocus>"How it works"</h2>
        <ul>
          <li class="free"><b>"Free points"</b>" go wherever you drag them."</li>
          <li class="rider"><b>"Points on a curve"</b>" slide along it."</li>
          <li><b>"Crossings"</b>" follow their curves, and vanish if those part."</li>
        </ul>
        <p>
          "Draw lines and circles through points. Pick a crossing with any drawing tool, and it gets a name that you can change under Steps."
        </p>
        <p>
          "Ray AB starts at A and runs on through B, and segment AB ends at both. They serve wherever a line does, but a gold point stops at an end, a crossing vanishes while it's past one, and Lies on measures to their nearest point."
        </p>
        <p>
          "A circle can cross a curve twice. To say which crossing you mean, press Choose its side under Steps, and pick three earlier points: two for a line, and one off it. The crossing then keeps to its side of that line, and vanishes while that side has none or two. Nothing moves, and your claims are tried again."
        </p>
        <p>
          "To mend a point that you placed by eye, press its Attach under Steps, and pick a curve or a crossing that has no name. It goes there, all that's built on it follows, and claims that are built on it are tried afresh. It can't be attached to a curve that's built on it, and it moves down in Steps if its curve was drawn later."
        </p>
        <p>
          "A claim is tried as drawn, and in {trial_count - 1} shaken positions, with a mark for each, from gentle shakes to wild ones. One failure settles it, and a clear one is shown first. Surviving them all doesn't, because the next position might be the one that fails. For that, you need a proof."
        </p>
        <p>
          "In Your sheets, Borrowed marks one that began as a shown solution or someone else's answer. It can't earn a badge."
        </p>
        <p>
          "Scroll to pan, and pinch or Ctrl-scroll to zoom. With a keyboard, Tab to the figure, aim with the arrows, and press Enter to pick, lift or drop."
        </p>
      </section>
      <section>
        <h2>"Keys"</h2>
        <shortcuts.Sheet commands={commands.commands}/>
      </section>
    </div>
    <footer><button type="button" class="primary" on.click={on.close()}>"Close"</button></footer>
  </dialog.Dialog>
}
