// The keyboard's shortcuts.
import widgets/shortcuts { Command }

import ./game

pub type Action = release | release_first | release_second | next_month | pause | start_over | help

pub const all: List<Command<Action>> = [
  Command { id: :release, label: "Release a pair", keys: "space" },
  Command { id: :release_first, label: "Release the first of two breeds", keys: "1" },
  Command { id: :release_second, label: "Release the second", keys: "2" },
  Command { id: :next_month, label: "Next month", keys: "right" },
  Command { id: :pause, label: "Pause or resume", keys: "p" },
  Command { id: :start_over, label: "Start over", keys: "r" },
  Command { id: :help, label: "How to play", keys: "?" },
]

// Between games, Space is left to whichever button has the focus.
pub live active = all.filter(command => match command.id {
  :start_over | :help => true
  :release_first | :release_second => game.is_under_way and game.order.is_double()
  else => game.is_under_way
})
