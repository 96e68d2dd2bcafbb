// These compare the network with a model that tries every way to date four points.

type Point = Int where 0 <= it <= 3
type Days = Int where -2 <= it <= 2
data Drawn { from: Point, to: Point, least: Days?, most: Days? }
type Few = List<Drawn> where it.size <= 6

// Three links of two days each reach six days at most, so a point that can be further away than
// that has no limit.
const longest_path = 6
const window = 2 * longest_path + 1

fn Drawn.link(self) -> Link {
  Link { from: @from, to: @to, span: Span { least: @least, most: @most } }
}

fn is_true_of(link: Link, days: [Int]) -> Bool {
  gap = days[link.to] - days[link.from]
  not (link.span.least is some(least) and gap < least)
    and not (link.span.most is some(most) and gap > most)
}

// Every dating within the window that meets the links, with `origin` on day 0.
fn datings(links: [Link], origin: Point = 0) -> List<[Int; 4]> {
  var found = List<[Int; 4]>()
  for a in -window..=window {
    for b in -window..=window {
      for c in -window..=window {
        var days = [0, a, b, c]
        days.swap(0, origin)
        if links.all(link => is_true_of(link, days)) { found.push(days) }
      }
    }
  }

  found
}

fn span_among(possible: [[Int; 4]], point: Point) -> Span {
  days = possible.map(dating => dating[point])
  (least, most) =
    (days.min() else panic("there's a dating"), days.max() else panic("there's a dating"))
  Span {
    least: if least < -longest_path { none } else { least },
    most: if most > longest_path { none } else { most },
  }
}

test "the spans are those of the datings that meet every link" (drawn: Few, origin: Point) {
  links = drawn.map(each => each.link())
  possible = datings(links, origin)
  network = Network.of(4, links) else {
    expect possible.is_empty()
    return
  }

  expect links.all(link => is_true_of(link, network.sample))
  spans = network.spans_from(origin)
  followers = network.followers(network.links_by_point(), origin)
  for point in 0..4 {
    expect followers[point] == possible.all(days => days[origin] < days[point])
    expect spans[point] == span_among(possible, point)
    expect network.explain(network.survey(origin), origin, point).span == spans[point]
  }
}

test "a link is refused only if it can't fit, by a chain with nothing to spare" (drawn: Few) {
  var accepted = List<Link>()
  for each in drawn {
    link = each.link()
    network = Network.of(4, accepted) else panic("only links that fit were accepted")
    chain = network.objection(link) else {
      accepted.push(link)
      expect not datings(accepted).is_empty()
      continue
    }

    expect datings(chain.map(index => accepted[index]) + [link]).is_empty()
    for left_out in chain {
      others = chain.filter(index => index != left_out).map(index => accepted[index])
      expect not datings(others + [link]).is_empty()
    }
  }
}

test "a bound's chain leads from one point to the other, and leaves out the looser way" {
  links = [
    Link { from: 0, to: 3, span: Span { most: 30 } },
    Link { from: 3, to: 2, span: Span { least: -4 } },
    Link { from: 0, to: 1, span: Span { most: 10 } },
    Link { from: 1, to: 2, span: Span { most: 5 } },
  ]

  network = Network.of(4, links) else panic("those fit")
  expect network.bound(0, 3, :later) == Bound { days: 19, chain: [2, 3, 1] }
  expect network.bound(0, 3, :earlier) is none
}

// Each round of the search then gets just one link further.
test "a long chain settles even when its links come in the worst order" {
  var links = List<Link>()
  for point in reverse 0..500 {
    links.push(Link { from: point, to: point + 1, span: Span { least: 1, most: 2 } })
  }

  network = Network.of(501, links) else panic("a chain has no contradiction")
  expect network.spans_from(0)[500] == Span { least: 500, most: 1000 }
  expect network.spans_from(500)[0] == Span { least: -1000, most: -500 }
  expect network.followers(network.links_by_point(), 200) == List.filled_by(501, it => it > 200)

  links.push(Link { from: 0, to: 500, span: Span { most: 499 } })
  expect Network.of(501, links) is none
}
