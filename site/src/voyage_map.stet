// The dialog in which any pair can be chosen.
import icons { Icon }
import storage
import widgets/dialog
import ./colony
import ./feathers { FeatherRow }
import ./reunion { Shore }
import ./unfinished
import ./voyage
import ./wanderers { Temper }

pub view VoyageMap(on.close) {
  // While the map is open, only another tab can make a move.
  var marked = voyage.unfinished_in_colony()
  live other_tabs =
    storage.watch(unfinished.key_prefix, on.outside_change: @marked = voyage.unfinished_in_colony())

  <dialog.Dialog class="wide-dialog" aria-label="The voyage" on.close={on.close()}>
    <header>
      <h2>"The voyage"</h2>
      <p class="total">"{voyage.progress.total_feathers()} of {3 * colony.size} feathers"</p>
      <button class="ghost icon" aria-label="Close" on.click={on.close()}>
        <Icon name={icons.x}/>
      </button>
    </header>
    for shore in Shore.all {
      <h3>{shore.label}</h3>
      <div class="stops {shore.name}">
        for number in colony.numbers if colony.numbered(number).shore == shore {
          <Stop number={number} is_unfinished={@marked.has(number)} on.leave={on.close()}/>
        }
      </div>
    }
    <h3>"The open sea"</h3>
    <div class="stops open-sea">
      for temper in Temper.all { <Wanderers temper={temper} on.leave={on.close()}/> }
    </div>
  </dialog.Dialog>
}

view Stop(number: colony.Number, is_unfinished: Bool, on.leave) {
  live is_here = voyage.here == :colony(number)

  <button
    class="plain stop"
    aria-current={@is_here}
    autofocus={@is_here}
    on.click={
      voyage.visit(:colony(number))
      on.leave()
    }
  >
    <b>"{number}"</b>
    <FeatherRow earned={voyage.progress.feathers(number)}/>
    <span class="title">{colony.numbered(number).couple().title()}</span>
    if is_unfinished { <span class="unfinished">"unfinished"</span> }
  </button>
}

view Wanderers(temper: Temper, on.leave) {
  <button
    class="plain stop"
    on.click={
      voyage.put_to_sea(temper)
      on.leave()
    }
  >
    <b>{temper.label}</b>
    <Icon name={icons.shuffle}/>
    <span class="title">"{temper.least_par} or {temper.most_par} lessons"</span>
    <span class="title">
      <span class="matched">
        "{voyage.progress.matched_at_sea(temper)} of {wanderers.last_number}"
      </span>
      " matched"
    </span>
  </button>
}
