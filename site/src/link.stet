// A market order as it's written in an address, such as "200-pisan" or "89-pisan-28-lop".
import url

import ./breed { Breed }
import ./fairs { Fair, has_market_calendar, market_order_for }
import ./order { Count, Order }
import ./plan { Quota }
import ./progress { Progress }

pub const parameter = "order"

// Whether a link gives each of an order's counts in digits and then its breed, and nothing else.
spec fn spells(link: [u8], order: Order) -> Bool {
  parts = link.parts('-')
  parts.size == 2 * order.quotas.size and every i, quota in order.quotas {
    parts[2 * i].parse_digits(10) == quota.wanted and parts[2 * i + 1] == quota.breed.name
  }
}

// Links that people have sent hold the breeds' names in the source, so those mustn't change.
pub fn link_to(order: Order) -> Text {
  claim spells(result, order)

  first = write_count(order.quotas[0])
  second = write_count(order.quotas.get(1) else return first)
  "{first}-{second}"
}

fn write_count(quota: Quota) -> Text {
  proved require quota.wanted >= 1
  claim result.bytes.parts('-') is [digits, name]
    and digits.parse_digits(10) == quota.wanted
    and name == quota.breed.name

  "{quota.wanted}-{quota.breed.name}"
}

// Returns none unless the link is an order that the market can take.
pub fn linked_order(link: Str) -> Order? {
  claim if result is some(order) { spells(link, order) and has_market_calendar(order) }
  claim every order: Order {
    if spells(link, order) and has_market_calendar(order) { result is not none }
  }

  match link.split('-').list() {
    [digits, name] => market_order_for([try read_count(digits, name)])
    [digits, name, rival_digits, rival_name] =>
      market_order_for([try read_count(digits, name), try read_count(rival_digits, rival_name)])
    else => none
  }
}

fn read_count(digits: Str, name: Str) -> Count? {
  Count { breed: try Breed.from_name(name), wanted: try digits.parse_digits(10) }
}

// The same address with this link as its last parameter, or with no order. The rest isn't touched.
pub fn with_link(address: Str, link: Text?) -> Text {
  (before_fragment, fragment) = address.cut('#')
  (path, query) = before_fragment.cut('?')
  var kept: List<Text> = (query else "").split('&').list().map(part => copy part)
  kept.retain(part => not part.is_empty() and url.find_param(part, parameter) is none)
  if link is some(text) { kept.push("{parameter}={text}") }
  var changed = if kept.is_empty() { copy path } else { "{path}?{kept.join("&")}" }
  if fragment is some(text) { changed.add("#{text}") }
  changed
}

// Where a visit begins. There's no fair at the open market.
pub data Opening { fair: Fair?, order: Order }

pub fn opening(link: Text?, progress: Progress) -> Opening {
  // Whatever has been saved, a link opens the market with its own counts, calendar and par.
  claim every order: Order {
    if link is some(text) and spells(text, order) and has_market_calendar(order) {
      result.fair is none
        and result.order.quotas == order.quotas
        and result.order.months() == order.months()
        and result.order.par() == order.par()
    }
  }

  // Any other visit is an ordinary one.
  claim match result.fair {
    some(fair) => fair == progress.next_fair() and result.order.asks_for(fair.counts())
    none => link is some(text) and spells(text, result.order) and has_market_calendar(result.order)
  }

  if link is some(text) and linked_order(text) is some(order) {
    return Opening { fair: none, order }
  }

  fair = progress.next_fair()
  Opening { fair, order: fair.order() }
}
