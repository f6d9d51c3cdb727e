// The ribbons that the player has won, which are kept in the browser.
import json { Json }

import ./fairs { Fair }
import ./judging { Ribbon }

// The keys are the fairs' names in the source, so a fair's title can change.
pub data Progress { ribbons: Map<Text, Ribbon> = Map() }
pub Progress is Json

pub fn Progress.ribbon(self, fair: Fair) -> Ribbon? { @ribbons.get(fair.name) }

// The code goes by the order of the Ribbon table. This names the colors, so it doesn't rely on
// that.
spec fn better_of(won: Ribbon, held: Ribbon?) -> Ribbon {
  if won == :blue or held == :blue { return :blue }
  if won == :red or held == :red { :red } else { :yellow }
}

// Playing a fair again never loses a better ribbon.
pub fn Progress.record(edit self, fair: Fair, won: Ribbon) {
  claim @ribbon(fair) == better_of(won, (old self).ribbon(fair))

  // A win gives no other fair a ribbon, and takes none away. Nor does it touch a name that only
  // another version of the page knows.
  claim every name: Text {
    name == fair.name or @ribbons.get(name) == (old @ribbons).get(name)
  }

  if @ribbon(fair) is some(held) and Int(held) <= Int(won) { return }
  @ribbons[fair.name] = won
}

// A visit begins with the first fair that has no ribbon, or else the first with no blue one.
pub fn Progress.next_fair(self) -> Fair {
  spec has_won_all = every fair: Fair { @ribbon(fair) is not none }
  claim has_won_all or @ribbon(result) is none
  claim @ribbon(result) != :blue or every fair: Fair { @ribbon(fair) == :blue }

  if Fair.all.first_where(fair => @ribbon(fair) is none) is some(fair) { return fair }
  Fair.all.first_where(fair => @ribbon(fair) != :blue) else Fair.green
}
