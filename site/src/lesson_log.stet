// The record of the lessons so far, from which any can be struck out.
import icons { Icon }
import ./focus { result_id, targets_id }
import ./game
import ./words

live taught = game.rehearsal.lessons.size

pub view LessonLog() {
  // Each strike gives the log new buttons. A screen reader then names the one that gets the focus,
  // and a double click doesn't strike the lesson that has moved up too.
  var strikes = 0

  fn strike(at: Size) {
    game.strike(at)
    if game.refused_strike is not none { return }
    @strikes += 1
    if game.is_won {
      Window.focus(result_id)
    } else if @taught == 0 {
      Window.focus(targets_id)
    } else {
      Window.focus("strike-{min(at, @taught - 1)}")
    }
  }

  if @taught > 0 {
    <ol class="log" aria-label="Lessons so far" tabindex="-1">
      for i, lesson in game.rehearsal.lessons key (@strikes, i) {
        <li>
          <span>{words.for_lesson(lesson)}</span>
          <button
            id="strike-{i}"
            class="ghost icon"
            aria-label="Strike out lesson {i + 1}, {words.for_lesson(lesson)}"
            on.click={strike(i)}
          >
            <Icon name={icons.x}/>
          </button>
          if game.refused_strike is some((at, obstacle)) and at == i {
            <p role="alert">{words.for_obstacle(obstacle)}</p>
          }
        </li>
      }
    </ol>
  }
}
