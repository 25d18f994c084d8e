// Which dialogs are open, and the frame that they share.
import icons { Icon }
import widgets/dialog { Dialog }
import ./input

pub var shows_guide = false
pub var shows_roll = false

pub fn show_guide(is_shown: Bool) { @shows_guide = is_shown }

pub fn show_roll(is_shown: Bool) { @shows_roll = is_shown }

// A press doesn't leave a dialog, so the frame has to tell of it, as any panel would.
pub view Frame(title: Str, close_label: Str, on.close, children: view(), ...dialog) {
  <Dialog aria-label={title} on.close={on.close()} on.pointerdown={input.press_panel(event)} ...>
    <header>
      <h2>{title}</h2>
      <button class="ghost icon small" aria-label={close_label} on.click={on.close()}>
        <Icon name={icons.x}/>
      </button>
    </header>
    children()
  </Dialog>
}
