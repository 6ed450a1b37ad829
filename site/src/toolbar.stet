// The row of buttons under the dances.
import icons { Icon }
import ./game
import ./stage

pub view Toolbar() {
  <div class="toolbar">
    <button class="primary listen" on.click={game.toggle_listening()}>
      if stage.is_performing {
        <Icon name={icons.square}/>"Stop"
      } else {
        <Icon name={icons.play}/>"Listen"
      }
    </button>
  </div>
}
