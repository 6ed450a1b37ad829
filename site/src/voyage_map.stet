// The dialog in which any pair can be chosen.
import icons { Icon }
import widgets/dialog
import ./colony
import ./feathers { FeatherRow }
import ./reunion { Reunion, Shore }
import ./voyage

pub view VoyageMap(on.close) {
  <dialog.Dialog class="wide-dialog" aria-label="The voyage" on.close={on.close()}>
    <header>
      <h2>"The voyage"</h2>
      <p class="total">
        "{voyage.progress.total_feathers()} of {3 * colony.numbers.size} feathers"
      </p>
      <button class="ghost icon" aria-label="Close" on.click={on.close()}>
        <Icon name={icons.x}/>
      </button>
    </header>
    for shore in Shore.all {
      <h3>{shore.label}</h3>
      <div class="stops {shore.name}">
        for number in colony.numbers {
          reunion = colony.numbered(number) else continue
          if reunion.shore == shore {
            <Stop number={number} reunion={reunion} on.leave={on.close()}/>
          }
        }
      </div>
    }
  </dialog.Dialog>
}

view Stop(number: Int, reunion: Reunion, on.leave) {
  <button
    class="plain stop"
    aria-current={voyage.number == number}
    autofocus={voyage.number == number}
    on.click={
      voyage.visit(number)
      on.leave()
    }
  >
    <b>"{number}"</b>
    <FeatherRow earned={voyage.progress.feathers(number)}/>
    <span class="title">{reunion.title()}</span>
  </button>
}
