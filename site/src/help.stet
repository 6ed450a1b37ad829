// The dialog that explains the rules. Its examples are worked out by the game's own code.
import icons { Icon }
import widgets/dialog
import widgets/shortcuts
import ./gesture { Gesture }
import ./keys
import ./lesson { Lesson, add, drop }
import ./token { Token }
import ./words

const example_row: List<Gesture> = [:bow, :moo, :bow]

pub view Help(on.close) {
  <dialog.Dialog class="wide-dialog" aria-label="How to play" on.close={on.close()}>
    <header>
      <h2>"How to play"</h2>
      <button class="ghost icon" aria-label="Close" on.click={on.close()}>
        <Icon name={icons.x}/>
      </button>
    </header>
    <p>
      "After months apart at sea, two albatrosses remember their dance differently. "
      <b>"Make their rows the same, in as few lessons as you can."</b>
      " A lesson changes every use of one gesture, in both rows at once."
    </p>
    <div class="examples">
      <Example lesson={add(:clack, :bow)}/>
      <Example lesson={drop(:bow)}/>
    </div>
    <ul>
      <li>
        "The round medals are signature calls. You can add one before a gesture, but you can never drop one or teach it a flourish."
      </li>
      <li>
        "Where the rows begin alike, the birds dance together, and that part is set aside. Lessons still reach it, and it stays in unison."
      </li>
      <li>
        "Listen for the clashes, which are out of tune and out of step. The first one is framed in red."
      </li>
      <li>
        "The fewest possible lessons earn three feathers, and up to two more lessons earn two. Undo and hints are free."
      </li>
    </ul>
    <details>
      <summary>"Keys"</summary>
      <shortcuts.Sheet class="keys" commands={keys.commands}/>
    </details>
  </dialog.Dialog>
}

view Example(lesson: Lesson) {
  <figure>
    <figcaption>{words.for_lesson(lesson)}</figcaption>
    <div>
      for i, gesture in example_row key i { <Token gesture={gesture}/> }
      <Icon name={icons.arrow_right} aria-label="becomes"/>
      for i, gesture in lesson.apply(example_row) key i { <Token gesture={gesture}/> }
    </div>
  </figure>
}
