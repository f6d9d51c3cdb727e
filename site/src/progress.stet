// The ribbons that the player has won, which are kept in the browser.
import json { Json }

import ./fairs { Fair }
import ./judging { Ribbon }

// The keys are the fairs' names in the source, so a fair's title can change.
pub data Progress { ribbons: Map<Text, Ribbon> = Map() }
pub Progress is Json

pub fn Progress.ribbon(self, fair: Fair) -> Ribbon? { @ribbons.get(fair.name) }

// Playing a fair again never loses a better ribbon.
pub fn Progress.record(edit self, fair: Fair, won: Ribbon) {
  claim @ribbon(fair) is some(kept)
    and Int(kept) <= Int(won)
    and (kept == won or (old self).ribbon(fair) == kept)
  claim every name, before in old @ribbons {
    @ribbons.get(name) is some(kept) and Int(kept) <= Int(before)
  }

  if @ribbon(fair) is some(held) and Int(held) <= Int(won) { return }
  @ribbons[fair.name] = won
}

// A visit begins with the first fair that has no ribbon, or else the first with no blue one.
pub fn Progress.next_fair(self) -> Fair {
  if Fair.all.first_where(fair => @ribbon(fair) is none) is some(fair) { return fair }
  Fair.all.first_where(fair => @ribbon(fair) != :blue) else Fair.green
}

test "a visit begins with the first fair that's left to win, or to better" {
  var progress = Progress {}
  progress.record(:market, :blue)
  expect progress.next_fair() == :green
  for fair in Fair.all {
    progress.record(fair, if fair == :wool { :red } else { :blue })
  }

  expect progress.next_fair() == :wool
}
