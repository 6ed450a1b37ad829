// What takes the picker's place once the birds match.
import icons { Icon }
import ./encounter { Standing }
import ./feathers { FeatherRow }
import ./focus { result_id }
import ./game
import ./link { Link }
import ./progress { feathers_for }
import ./share { Share }
import ./voyage

pub view Ovation(standing: Standing, par: Size, on.open_map) {
  live lessons = game.rehearsal.lessons.size
  live count = @lessons.with_noun("lesson", "lessons")

  <section id={result_id} class="ovation" aria-label="Result" tabindex="-1" autofocus>
    <div class="prize"><FeatherRow earned={feathers_for(@lessons, par)}/></div>
    <div class="verdict">
      match standing {
        :over_par => {
          <h2>"In unison"</h2>
          <p>"{@count}. There's a way to do it in {par}."</p>
        }
        :fewest => {
          <h2>"Perfect unison"</h2>
          <p>"{@count}, and it can't be done in fewer."</p>
        }
        :level_with_maker => {
          <h2>"In unison"</h2>
          <p>"{@count}, just as its maker took."</p>
        }
        :beat_maker => {
          <h2>"You beat the maker"</h2>
          <p>"{@count}, where its maker took {par}."</p>
        }
      }
    </div>
    <div class="onward">
      if standing != :fewest {
        <button on.click={game.start_over()}>"Try for fewer"</button>
      }
      if voyage.next is some(next) {
        <button class="primary" on.click={voyage.visit(next)}>
          "Next pair"<Icon name={icons.arrow_right}/>
        </button>
      } else {
        <button class="primary" on.click={on.open_map()}>"See your voyage"</button>
      }
    </div>
  </section>
}

// A draft that its maker has matched earns no feathers, but it now has a link.
pub view DraftOvation(solved: Link) {
  <section id={result_id} class="ovation" aria-label="Result" tabindex="-1" autofocus>
    <div class="verdict">
      <h2>"In unison"</h2>
      <p>
        "Those lessons are now your draft's solution, so it can be done in {solved.pair.par()}."
      </p>
    </div>
    <div class="offer"><Share solved={solved}/></div>
  </section>
}
