import ./market { double_market_order, market_order }
import ./totals { pars_by_totals }

fn months_and_par(link: Str) -> (Int, Int) {
  order = linked_order(link)
  (Int(order.months()), order.par())
}

test "a link has the market's calendar, and may have a count under 10 or a par over 8" {
  (link, months, par) = each(
    ("200-pisan", 13, 3),
    ("89-pisan-28-lop", 11, 3),
    ("28-lop-89-pisan", 11, 3),
    ("13-pisan-6-lop", 11, 3),
    ("200-dandy-45-angora", 11, 9),
    ("324-quicksilver-16-lop", 9, 6),
    ("16-lop-324-quicksilver", 9, 6),
    ("1-quicksilver", 9, 1),
    ("291-harlequin", 14, 4),
    ("100-lop", 15, 3),
    ("1-dandy", 11, 1),
    ("1-angora", 16, 1),
  )
  expect months_and_par(link) == (months, par)
  expect link_to(linked_order(link)) == link
}

const nonsense: List<Text> = [
  "200-ferret", "0-pisan", "1.5-lop", "pisan", "20-lop-30-lop", "20-lop-30-pisan-40-dandy", "",
  "200", "-pisan", "-5-pisan", "+5-pisan", " 5-pisan", "1e2-pisan", "0x10-pisan", "５-pisan",
  "200-Pisan", "200-pisans", "200-pisan-", "200--pisan", "pisan-200", "89-pisan-28",
  "89-pisan-0-lop", "0-pisan-28-lop", "89-pisan-28-ferret", "89-pisan-28-lop-1-dandy",
]

test "a link that's misspelled, names a breed twice or names three is refused" {
  for link in nonsense { expect linked_order(link) fails :miswritten }
}

test "a link with a slip in it is miswritten, even beside a count that's too large" {
  huge = "9".repeat(30)
  link =
    each("{huge}-pisna", "{huge}x-lop", "{huge}-lop-0-dandy", "{huge}-lop-3-lop", "{huge}-lop-3")
  expect linked_order(link) fails :miswritten
}

test "a link that can't be met is refused, however large its count" {
  expect months_and_par("609-pisan") == (13, 13)
  expect linked_order("610-pisan") fails :unfillable
  count = each("1000", "9223372036854775807", "9223372036854775808", "9".repeat(400))
  expect linked_order("{count}-pisan") fails :unfillable
  expect linked_order("89-pisan-{count}-lop") fails :unfillable

  // Each of these could be met alone, with a press in every month.
  expect linked_order("232-pisan-87-lop") fails :unfillable
}

test "a link for two breeds that don't compete is refused" {
  // The Pisans take December and the Lops January, as they would alone.
  expect linked_order("89-pisan-19-lop") fails :uncontested
  expect linked_order("1-pisan-1-lop") fails :uncontested
}

test "a count's leading zeros make no difference" {
  expect link_to(linked_order("007-pisan")) == "7-pisan"
}

test "the link to an order that the market drew gives that order" (breed: Breed, luck: Size) {
  set_time_limit(120s)
  for order in [market_order(breed, luck), double_market_order(luck)] {
    expect linked_order(link_to(order)) == order
  }
}

test "two counts are taken just when they can be met and compete, and have their true par" {
  set_time_limit(120s)
  (first, second) = (Breed.all[each(0..6)], Breed.all[each(0..6)])
  months: Size = if [first, second].has(:quicksilver) { 9 } else { 11 }
  pars = pars_by_totals([first.worths(months), second.worths(months)])
  counts = [0, 1, 2, 3, 4, 9, 13, 28, 45, 89, 200, 324, 700]
  for a in counts {
    for b in counts {
      link = "{a}-{first.name}-{b}-{second.name}"
      match pars.get((a, b)) {
        _ if first == second or a == 0 or b == 0 => expect linked_order(link) fails :miswritten
        none => expect linked_order(link) fails :unfillable
        some(par) if par > pars[(a, 0)] + pars[(0, b)] =>
          expect months_and_par(link) == (Int(months), par)
        some(_) => expect linked_order(link) fails :uncontested
      }
    }
  }
}

test "an order goes last in an address, and everything else there is left as it is" {
  (address, without, linked) = each(
    ("/", "/", "/?order=5-lop"),
    ("/index.html?order=9-pisan", "/index.html", "/index.html?order=5-lop"),
    ("/?order=9-pisan&from=a+b%2F&x", "/?from=a+b%2F&x", "/?from=a+b%2F&x&order=5-lop"),
    ("/?order&reorder=1&%6Frder=2-lop&order=", "/?reorder=1", "/?reorder=1&order=5-lop"),
    ("/#a?order=1-lop", "/#a?order=1-lop", "/?order=5-lop#a?order=1-lop"),
  )
  expect with_link(address, none) == without and with_link(address, "5-lop") == linked
}
