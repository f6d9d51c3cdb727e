// Keeps a market order in the page's address. visit.stet reads it from there when the page opens.
import router

import ./game
import ./link { link_to, with_link }

const slash = ascii_set("/")

live market_link: Text? = if game.fair is none { some(link_to(game.order)) } else { none }

task follow_the_order {
  // Going back over a fragment brings back an earlier address, and doesn't load the page again.
  restart on @market_link, router.url

  next = with_link(router.url, @market_link)
  if next == router.url { return }

  // A browser allows a backslash in a query, and a path that begins with "//", but an Href doesn't.
  tidied = "/" + next.trim_start_chars(slash).replace("\\", "%5C")
  router.replace(Href.on_this_site(tidied) else panic("the address isn't on this site"))
}
