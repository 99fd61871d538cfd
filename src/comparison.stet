// A row of small histograms, one for each width that was compared.
part of picture

const comparison_height = 128.0
const sketch_height = 48.0
const widest_card = 168.0
const card_padding = 10.0

table Standing | role: Role {
  chosen       | :strong
  rival        | :muted
  toothed      | :warning
}

data Card { histogram: Histogram, standing: Standing, verdict: Text }

fn cards_of(compared: Comparison) -> List<Card> {
  var cards = List<Card>()
  if compared.toothed is some(histogram) {
    cards.push(Card { histogram, standing: :toothed, verdict: "not a multiple" })
  }

  for at, candidate in compared.candidates {
    standing: Standing = if at == compared.chosen { :chosen } else { :rival }
    cards.push(Card {
      histogram: candidate.histogram,
      standing,
      verdict: report.verdict(compared, at),
    })
  }

  cards
}

fn Card.sketch(self, x: F64, bottom: F64, width: F64) -> Html {
  counts = @histogram.counts()
  tallest = counts.max() else panic("a histogram has a bin")
  bin_width = width / F64(counts.size)
  var points = "{px(x + width)},{bottom} {px(x)},{bottom}"
  for at, count in counts {
    y = px(bottom - sketch_height * F64(count) / F64(tallest))
    points.add(" {px(x + F64(at) * bin_width)},{y} {px(x + F64(at + 1) * bin_width)},{y}")
  }

  "<polygon class='{@standing}' points='{points}'/>\n"
}

fn draw_comparison(compared: Comparison, scale: number.Scale, top: F64) -> Html {
  cards = cards_of(compared)
  pitch = min(widest_card, (right - left + card_padding) / F64(cards.size))
  width = pitch - card_padding
  bottom = top + 14.0 + sketch_height
  var parts: List<Html> = [
    label(left, top, :start, :heading, "Widths compared, by penalized log-likelihood"),
  ]
  for at, card in cards {
    x = left + F64(at) * pitch
    name = shortened(scale.show(card.histogram.layout.width), 12)
    parts.push(card.sketch(x, bottom, width))
    parts.push(label(x + width / 2.0, bottom + 17.0, :middle, card.standing.role, name))
    parts.push(label(x + width / 2.0, bottom + 32.0, :middle, card.standing.role, card.verdict))
  }

  Html.join(parts)
}
