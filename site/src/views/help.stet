import widgets/dialog
import widgets/shortcuts
import ../state/commands { commands }

pub view Help(on.close) {
  <dialog.Dialog class="help" aria-label="How it works" on.close={on.close()}>
    <h2>"How it works"</h2>
    <div class="sides">
      <div>
        <p>
          "Carpet has a pile, which is the lean of its fibers. A piece that's turned catches the light "
          "differently, so pieces that meet at a seam always run the same way, even when turning one would save carpet."
        </p>
        <ol>
          <li>
            <b>"Draw the floor. "</b>
            "Rooms that touch are open to each other. A gap is a wall, and can take a doorway. Click a room to type its real size. "
            "Click a doorway to size, drag or remove it, and then its Seam tag for just the seam under the door."
          </li>
          <li>
            <b>"Mark the walkways. "</b>
            "A seam turns red where it's walked on, or amber if it's under a door."
          </li>
          <li>
            <b>"Drag the seams. "</b>
            "Each runs until it meets a wall or an earlier seam. A dashed seam appears if a piece is too wide for the roll, or wraps round a wall that's too thin to leave trim on both sides."
          </li>
          <li>
            <b>"Save carpet. "</b>
            "Try the pile the other way, or put cross seams in a narrow strip, so that its parts fit into leftovers."
          </li>
        </ol>
        <p class="muted">
          "A room, a closet or stairs can have a pile of its own, in its panel. Rooms that touch or share a doorway have to run one way, "
          "so a choice for one goes to every room and closet that's joined to it. Stairs keep their own."
        </p>
        <p class="muted">
          "For patterned carpet, type its repeats. The length then allows for matching it across the seams, and from step to step. "
          "If a repeat isn't whole, type a multiple. Enter a multiple of a half drop as a straight match, with an even multiple across."
        </p>
      </div>
      <div>
        <shortcuts.Sheet commands={commands}/>
        <p class="muted">
          "On the board, Tab selects, and the arrows nudge the selection, further with Shift. "
          "With Alt, they move one end of a walkway. "
          "Enter uses the tool in the middle of the view, takes hold of a dashed seam, or goes to "
          "the selection's measurements. Ctrl and the wheel zoom."
        </p>
      </div>
    </div>
    <footer><button class="primary" on.click={on.close()}>"Close"</button></footer>
  </dialog.Dialog>
}
