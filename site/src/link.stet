// A market order as it's written in an address, such as "200-pisan" or "89-pisan-28-lop".
import url

import ./breed { Breed }
import ./fairs { Fair, market_order_for }
import ./order { Count, Order }
import ./progress { Progress }

pub const parameter = "order"

// Links that people have sent hold the breeds' names in the source, so those mustn't change.
pub fn link_to(order: Order) -> Text {
  order.quotas.map(quota => "{quota.wanted}-{quota.breed.name}").join("-")
}

// Returns none unless the link is an order that the market can take.
pub fn linked_order(link: Str) -> Order? {
  match link.split('-').list() {
    [digits, name] => market_order_for([try read_count(digits, name)])
    [digits, name, rival_digits, rival_name] =>
      market_order_for([try read_count(digits, name), try read_count(rival_digits, rival_name)])
    else => none
  }
}

fn read_count(digits: Str, name: Str) -> Count? {
  Count { breed: try Breed.from_name(name), wanted: try digits.parse_digits(10) }
}

// The same address with this link as its last parameter, or with no order. The rest isn't touched.
pub fn with_link(address: Str, link: Text?) -> Text {
  (before_fragment, fragment) = address.cut('#')
  (path, query) = before_fragment.cut('?')
  var kept: List<Text> = (query else "").split('&').list().map(part => copy part)
  kept.retain(part => not part.is_empty() and url.find_param(part, parameter) is none)
  if link is some(text) { kept.push("{parameter}={text}") }
  var changed = if kept.is_empty() { copy path } else { "{path}?{kept.join("&")}" }
  if fragment is some(text) { changed.add("#{text}") }
  changed
}

// Where a visit begins. There's no fair at the open market.
pub data Opening { fair: Fair?, order: Order }

pub fn opening(link: Text?, progress: Progress) -> Opening {
  if link is some(text) and linked_order(text) is some(order) {
    return Opening { fair: none, order }
  }

  fair = progress.next_fair()
  Opening { fair, order: fair.order() }
}
