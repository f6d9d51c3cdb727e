// A market order as it's written in an address, such as "200-pisan" or "89-pisan-28-lop".
import url

import ./breed { Breed }
import ./fairs { Fair }
import ./market { has_market_calendar, is_true_at_market, market_order_for }
import ./order { Count, Order, Refusal }
import ./plan { Quota }
import ./progress { Progress }

pub const parameter = "order"

// Whether a link has each of these counts in digits and then its breed, and nothing else.
spec fn gives(link: [u8], counts: [Count]) -> Bool {
  parts = link.parts('-')
  parts.size == 2 * counts.size and every i, count in counts {
    parts[2 * i].parse_digits(10) == count.wanted and parts[2 * i + 1] == count.breed.name
  }
}

spec fn spells(link: [u8], order: Order) -> Bool {
  gives(link, order.quotas.map(quota => Count { breed: quota.breed, wanted: quota.wanted }))
}

// Links that people have sent hold the breeds' names in the source, so those mustn't change.
pub fn link_to(order: Order) -> Text {
  claim spells(result, order)

  first = write_count(order.quotas[0])
  second = write_count(order.quotas.get(1) else return first)
  "{first}-{second}"
}

fn write_count(quota: Quota) -> Text {
  proved require quota.wanted >= 1
  claim result.bytes.parts('-') is [digits, name]
    and digits.parse_digits(10) == quota.wanted
    and name == quota.breed.name

  "{quota.wanted}-{quota.breed.name}"
}

// Whether a link has one count or two, each in digits and from 1 up, and each of a different breed.
spec fn is_rightly_written(link: [u8]) -> Bool {
  match link.parts('-') {
    [digits, name] => is_count(digits, name)
    [digits, name, rival_digits, rival_name] =>
      is_count(digits, name) and is_count(rival_digits, rival_name) and name != rival_name
    else => false
  }
}

spec fn is_count(digits: [u8], name: [u8]) -> Bool {
  (every digit in digits { '0' <= digit <= '9' })
    and value_of_digits(digits, 10) >= 1
    and any breed: Breed { name == breed.name }
}

// A link with a count that's too large for an Int gives no counts, and so none that can be filled.
spec fn explains(reason: Refusal, link: [u8]) -> Bool {
  is_rightly_written(link) == (reason != :miswritten) and match reason {
    :miswritten => true
    :unfillable => every counts: List<Count> {
      if gives(link, counts) { is_true_at_market(reason, counts) }
    }
    :uncontested => any counts: List<Count> {
      gives(link, counts) and is_true_at_market(reason, counts)
    }
  }
}

// Fails unless the link is an order that the market can take.
pub fn linked_order(link: Str) -> Order fails Refusal {
  claim if succeeds { spells(link, result) and has_market_calendar(result) }
  claim if fails reason { explains(reason, link) }
  claim every order: Order {
    if spells(link, order) and has_market_calendar(order) { succeeds }
  }

  match link.split('-').list() {
    [digits, name] => market_order_for([count_of(read_breed(digits, name), digits)])
    [digits, name, rival_digits, rival_name] if name != rival_name => {
      (breed, rival) = (read_breed(digits, name), read_breed(rival_digits, rival_name))
      market_order_for([count_of(breed, digits), count_of(rival, rival_digits)])
    }
    else => fail :miswritten
  }
}

// This checks how a count is written, however large it is.
fn read_breed(digits: Str, name: Str) -> Breed fails Refusal {
  if digits.parse_size_clamped() is none | some(0) { fail :miswritten }
  Breed.from_name(name) else fail :miswritten
}

// Digits that are too many for an Int are far more than any calendar brings.
fn count_of(breed: Breed, digits: Str) -> Count fails Refusal {
  Count { breed, wanted: digits.parse_digits(10) else fail :unfillable }
}

// The same address with this link as its last parameter, or with no order. The rest isn't touched.
pub fn with_link(address: Str, link: Text?) -> Text {
  (before_fragment, fragment) = address.cut('#')
  (path, query) = before_fragment.cut('?')
  var kept: List<Text> = (query else "").split('&').list().map(part => copy part)
  kept.retain(part => not part.is_empty() and url.find_param(part, parameter) is none)
  if link is some(text) { kept.push("{parameter}={text}") }
  var changed = if kept.is_empty() { copy path } else { "{path}?{kept.join("&")}" }
  if fragment is some(text) { changed.add("#{text}") }
  changed
}

// Where a visit begins. There's no fair at the open market.
pub data Opening { fair: Fair?, order: Order, refusal: Refusal? = none }

pub fn opening(link: Text?, progress: Progress) -> Opening {
  // Whatever has been saved, a link opens the market with its own counts, calendar and par.
  claim every order: Order {
    if link is some(text) and spells(text, order) and has_market_calendar(order) {
      result.fair is none
        and result.order.quotas == order.quotas
        and result.order.months() == order.months()
        and result.order.par() == order.par()
    }
  }

  // Any other visit is an ordinary one.
  claim match result.fair {
    some(fair) => fair == progress.next_fair() and result.order.asks_for(fair.counts)
    none => link is some(text) and spells(text, result.order) and has_market_calendar(result.order)
  }

  // A link that's refused gets a reason, and the reason is true.
  claim match result.refusal {
    some(reason) => result.fair is not none and link is some(text) and explains(reason, text)
    none => link is none or result.fair is none
  }

  text = link else return ordinary_visit(progress, none)
  order = linked_order(text) catch reason { return ordinary_visit(progress, reason) }
  Opening { fair: none, order }
}

fn ordinary_visit(progress: Progress, refusal: Refusal?) -> Opening {
  fair = progress.next_fair()
  Opening { fair, order: fair.order(), refusal }
}
