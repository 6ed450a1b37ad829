// The dialog that explains the rules. Its examples are worked out by the game's own code.
import icons { Icon }
import widgets/dialog
import widgets/shortcuts
import ./gesture { Gesture }
import ./keys
import ./lesson { Lesson, add, drop }
import ./link
import ./made
import ./token { Token }
import ./words

const example_row: List<Gesture> = [:bow, :moo, :bow]

pub view Help(on.close) {
  <dialog.Dialog class="wide-dialog" aria-label="How to play" on.close={on.close()}>
    <header>
      <h2>"How to play"</h2>
      <button class="ghost icon" aria-label="Close" on.click={on.close()}>
        <Icon name={icons.x}/>
      </button>
    </header>
    <p>
      "After months apart at sea, two albatrosses remember their dance differently. "
      <b>"Make their rows the same, in as few lessons as you can."</b>
      " A lesson changes every use of one gesture, in both rows at once."
    </p>
    <div class="examples">
      <Example lesson={add(:clack, :bow)}/>
      <Example lesson={drop(:bow)}/>
    </div>
    <ul>
      <li>
        "The round medals are signature calls. You can add one before a gesture, but you can never drop one or teach it a flourish."
      </li>
      <li>
        "Where the rows begin alike, the birds dance together, and that part is set aside. Lessons still reach it, and it stays in unison."
      </li>
      <li>
        "Listen for the clashes, which are out of tune and out of step. The first one is framed in red."
      </li>
      <li>
        "The fewest possible lessons earn three feathers, and up to two more lessons earn two. Undo and hints are free."
      </li>
      <li>
        "To be rid of a wasted lesson, even after a match, strike it out with its × in the log. The rows become what they'd be without it, so long as the birds would still take the later lessons. Undo brings it back."
      </li>
    </ul>
    <h3>"Making a pair"</h3>
    <ul>
      <li>
        "Choose Make a pair, under All pairs. Press a place in either row, and put a gesture there or remove one. A row takes up to {link.longest_row}."
      </li>
      <li>
        "After each change, the page looks for a solution of up to {made.deepest_search} lessons. If it finds none, you can teach the draft yourself, and your match becomes its solution whenever it has those very rows."
      </li>
      <li>
        "A draft with a solution has a link to send to a friend. Where the solution is your own, your friend may beat it. The made pairs that you play are listed under Your pairs."
      </li>
    </ul>
    <details>
      <summary>"Keys"</summary>
      <shortcuts.Sheet class="keys" commands={keys.commands}/>
    </details>
    <details>
      <summary>"Keys in the maker"</summary>
      <shortcuts.Sheet class="keys" commands={keys.draft_commands}/>
    </details>
  </dialog.Dialog>
}

view Example(lesson: Lesson) {
  <figure>
    <figcaption>{words.for_lesson(lesson)}</figcaption>
    <div>
      for i, gesture in example_row key i { <Token gesture={gesture}/> }
      <Icon name={icons.arrow_right} aria-label="becomes"/>
      for i, gesture in lesson.apply(example_row) key i { <Token gesture={gesture}/> }
    </div>
  </figure>
}
