// The keyboard's shortcuts.
import widgets/shortcuts { Command }
import ../rules/flora { Species }
import ../rules/slope { Den }
import ./controls { Pace, Tool }
import ./dialogs
import ./orders
import ./viewpoint

pub type Action =
  | use_tool(Tool)
  | toggle_pace(Pace)
  | next_den
  | feed
  | close_card
  | show_roll
  | show_guide

pub const commands: List<Command<Action>> = [
  seed(:clover, "1"),
  seed(:daisy, "2"),
  seed(:paintbrush, "3"),
  seed(:avens, "4"),
  seed(:gentian, "5"),
  Command { id: :use_tool(:snow), label: "Move the snow line", keys: "s" },
  Command { id: :use_tool(:look), label: "Look around", keys: "l" },
  Command { id: :toggle_pace(:paused), label: "Pause", keys: "p" },
  Command { id: :toggle_pace(:fast), label: "Hurry", keys: "h" },
  Command { id: :next_den, label: "Visit the next den", keys: "n" },
  Command { id: :feed, label: "Feed the chosen pika", keys: "f" },
  Command { id: :close_card, label: "Leave the den", keys: "escape" },
  Command { id: :show_roll, label: "List who will starve", keys: "o" },
  Command { id: :show_guide, label: "Open this guide", keys: "?" },
]

fn seed(species: Species, keys: shortcuts.Keys) -> Command<Action> {
  Command { id: :use_tool(:sow(species)), label: "Sow {species.name}", keys }
}

var listener = shortcuts.Listener()

pub fn press(event: KeyEvent) {
  match @listener.press(event, commands) else return {
    :use_tool(tool) => controls.choose_tool(tool)
    :toggle_pace(pace) => controls.set_pace(if controls.pace == pace { :normal } else { pace })
    :next_den => viewpoint.visit_den(Den(((viewpoint.chosen_den else -1) + 1) % slope.den_count))
    :feed => orders.feed_chosen_pika()
    :close_card => viewpoint.choose_den(none)
    :show_roll => dialogs.show_roll(true)
    :show_guide => dialogs.show_guide(true)
  }
}
