// The keyboard's shortcuts.
import widgets/shortcuts { Command }

import ./game

pub type Action = release | next_month | pause | start_over | help

pub const all: List<Command<Action>> = [
  Command { id: :release, label: "Release a pair", keys: "space" },
  Command { id: :next_month, label: "Next month", keys: "right" },
  Command { id: :pause, label: "Pause or resume", keys: "p" },
  Command { id: :start_over, label: "Start over", keys: "r" },
  Command { id: :help, label: "How to play", keys: "?" },
]

// Between games, Space is left to whichever button has the focus.
pub live active = all.filter(command => game.is_under_way or command.id is :start_over | :help)
