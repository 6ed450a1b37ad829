// The dialog in which any pair can be chosen.
import icons { Icon }
import storage
import widgets/dialog
import ./colony
import ./duet { Bird }
import ./entry { Entry }
import ./feathers { FeatherRow }
import ./kept_games
import ./kept_results
import ./made
import ./reunion { Shore }
import ./token { Token }
import ./unfinished
import ./voyage
import ./wanderers { Temper }
import ./your_pairs

pub view VoyageMap(on.close) {
  // While the map is open, only another tab can make a move.
  var marked = kept_games.unfinished_in_colony()
  live other_tabs = storage.watch(
    unfinished.key_prefix,
    on.outside_change: @marked = kept_games.unfinished_in_colony(),
  )

  <dialog.Dialog class="wide-dialog" aria-label="The voyage" on.close={on.close()}>
    <header>
      <h2>"The voyage"</h2>
      <p class="total">"{kept_results.progress.total_feathers()} of {3 * colony.size} feathers"</p>
      <button class="ghost icon" aria-label="Close" on.click={on.close()}>
        <Icon name={icons.x}/>
      </button>
    </header>
    for shore in Shore.all {
      <h3>{shore.label}</h3>
      <div class="stops {shore.name}">
        for number in colony.numbers if colony.numbered(number).shore == shore {
          <Stop number={number} is_unfinished={@marked.has(number)} on.leave={on.close()}/>
        }
      </div>
    }
    <h3>"The open sea"</h3>
    <div class="stops open-sea">
      for temper in Temper.all { <Wanderers temper={temper} on.leave={on.close()}/> }
    </div>
    <YourPairs on.leave={on.close()}/>
  </dialog.Dialog>
}

view Stop(number: colony.Number, is_unfinished: Bool, on.leave) {
  live is_here = voyage.here == :colony(number)

  <button
    class="plain stop"
    aria-current={@is_here}
    autofocus={@is_here}
    on.click={
      voyage.visit(:colony(number))
      on.leave()
    }
  >
    <b>"{number}"</b>
    <FeatherRow earned={kept_results.progress.feathers(number)}/>
    <span class="title">{colony.numbered(number).couple().title()}</span>
    if is_unfinished { <span class="unfinished">"unfinished"</span> }
  </button>
}

view Wanderers(temper: Temper, on.leave) {
  <button
    class="plain stop"
    on.click={
      voyage.put_to_sea(temper)
      on.leave()
    }
  >
    <b>{temper.label}</b>
    <Icon name={icons.shuffle}/>
    <span class="title">"{temper.least_par} or {temper.most_par} lessons"</span>
    <span class="title">
      <span class="matched">
        "{kept_results.progress.matched_at_sea(temper)} of {wanderers.last_number}"
      </span>
      " matched"
    </span>
  </button>
}

// Each of the player's pairs, and whether it has an unfinished game.
fn listing() -> List<(Entry, Bool)> {
  var listed = List<(Entry, Bool)>()
  for it in your_pairs.newest_first() {
    listed.push((it, kept_games.has_game(:made(it.link), it.rows())))
  }

  listed
}

view YourPairs(on.leave) {
  var listed = listing()
  live other_pairs = storage.watch(entry.key_prefix, on.outside_change: @listed = listing())
  live other_games = storage.watch(unfinished.key_prefix, on.outside_change: @listed = listing())

  <div class="heading">
    <h3>"Your pairs"</h3>
    <button
      class="primary"
      on.click={
        voyage.visit_maker()
        on.leave()
      }
    >
      <Icon name={icons.plus}/>"Make a pair"
    </button>
  </div>
  if @listed.is_empty() {
    <p class="none-yet">"A pair that you or a friend has made is listed here once you play it."</p>
  }
  <div class="stops your-pairs">
    for (it, is_unfinished) in @listed key it.rows() {
      <MadeStop kept={it} is_unfinished={is_unfinished} on.leave={on.leave()}/>
    }
  </div>
}

view MadeStop(kept: Entry, is_unfinished: Bool, on.leave) {
  live couple = made.couple_for(kept.rows())
  live is_here = voyage.addressed is some(it) and it.is_same_pair(:made(kept.link))

  <button
    class="plain stop {@couple.shore.name}"
    aria-current={@is_here}
    autofocus={@is_here}
    on.click={
      if not @is_here { voyage.visit(:made(kept.link)) }
      on.leave()
    }
  >
    <b>{@couple.title()}</b>
    <span class="best">
      if kept.best is some(best) { "your best is {best}" }
    </span>
    for bird in Bird.all {
      <span
        class="small-row"
        role="img"
        aria-label="{@couple.name_of(bird)}: {kept.rows().row(bird).map(it => it.label).join(" ")}"
      >
        for i, gesture in kept.rows().row(bird) key i { <Token gesture={gesture}/> }
      </span>
    }
    if is_unfinished { <span class="unfinished">"unfinished"</span> }
  </button>
}
