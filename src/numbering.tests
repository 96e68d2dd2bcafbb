import random
import ./network { Link }

type Arrival = chain_first | chain_last | shuffled

test "a chain of 500 events has 500 steps, in whatever order 10,000 links come" {
  var links: List<Link> = [Link { from: 0, to: 1, span: Span { least: 20_454, most: 20_454 } }]
  for point in 1..500 {
    links.push(Link { from: point, to: point + 1, span: Span { least: 1, most: 2 } })
  }

  for i in 0..9_500 {
    (from, to) = (1 + i % 500, 1 + (i + 1 + i / 500) % 500)
    links.push(Link { from, to, span: Span { least: -5_000, most: 5_000 } })
  }

  var rng = random.new(7)
  match each(Arrival.all) {
    :chain_first => {}
    :chain_last => links.reverse()
    :shuffled => rng.shuffle(edit links)
  }

  network = Network.of(501, links) else panic("those fit")
  steps = steps_of(network, network.spans_from(0), List.filled_by(500, i => Size(i + 1)))
  expect steps == List.filled_by(500, i => some(i + 1))
}
