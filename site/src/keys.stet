// The keyboard's shortcuts.
import widgets/shortcuts { Command }

import ./game

// The breed that a key releases. Space's is the usual one, and the others are a double order's.
pub type Aim = usual | first | second

pub type Action = release(Aim) | next_month | pause | start_over | help

pub const all: List<Command<Action>> = [
  Command { id: :release(:usual), label: "Release a pair", keys: "space" },
  Command { id: :release(:first), label: "Release the first of two breeds", keys: "1" },
  Command { id: :release(:second), label: "Release the second", keys: "2" },
  Command { id: :next_month, label: "Next month", keys: "right" },
  Command { id: :pause, label: "Pause or resume", keys: "p" },
  Command { id: :start_over, label: "Start over", keys: "r" },
  Command { id: :help, label: "How to play", keys: "?" },
]

live for_this_order = all.filter(command => {
  game.order.is_double() or command.id is not :release(:first | :second)
})

// Between games, Space is left to whichever button has the focus.
pub live active =
  @for_this_order.filter(command => game.is_under_way or command.id is :start_over | :help)

// Whether this is one of the order's keys for a press, even between games or with a modifier held.
pub fn is_release_key(event: KeyEvent) -> Bool {
  key = shortcuts.keys_of(KeyEvent { key: event.key })
  @for_this_order.any(command => command.id is :release(_) and key == command.keys)
}
