// Lays out the pages of `cards` and `expand`. Each has an opening, the advice and the last
// connection.
import unicode
import ./advice
import ./card { Card }
import ./clock { Time }
import ./layout
import ./request { Request }
import ./wording

pub fn card_text(card: Card) -> Text {
  pieces = advice.in_order(card)
  if pieces.is_empty() { return empty_page(card) }

  transfer = card.request.transfer
  var body = ""
  for piece in pieces {
    body += layout.bullet(wording.instruction(transfer, piece))
    for note in wording.notes(transfer, piece) { body += layout.paragraph(note, indent: 4) }
  }

  page(card, body)
}

// The same card, with a row for each departure that it recommends.
pub fn expanded_text(card: Card) -> Text {
  trips = card.expand()
  if trips.is_empty() { return empty_page(card) }

  transfer = card.request.transfer
  var rows: List<List<Text>> = [
    [transfer.feeder.name, "Get off", "End of walk", transfer.onward.name, "Wait"],
  ]
  for trip in trips {
    gets_off = trip.leaves + transfer.ride_at(trip.leaves)
    times: List<Time> = [trip.leaves, gets_off, gets_off + transfer.walk, trip.catches]
    rows.push(times.map(time => clock.show(time)) + ["{trip.wait}"])
  }

  page(card, unicode.format_table(rows, [:right; 5]))
}

fn empty_page(card: Card) -> Text {
  page(card, layout.paragraph(wording.nothing_to_take(card.request)))
}

// The last connection always has a paragraph of its own, even if the advice covers it.
fn page(card: Card, body: Str) -> Text {
  "{opening(card.request)}\n{body}\n{layout.paragraph(wording.last_connection(card))}"
}

fn opening(request: Request) -> Text {
  var text = layout.heading(request.transfer.title())
  if request.hours is some(hours) { text += layout.paragraph(wording.hours_sentence(hours)) }
  text += layout.paragraph(wording.terms(request))
  for period in request.transfer.periods.sorted_by(period => period.hours.from) {
    if wording.period_sentence(request, period) is some(sentence) {
      text += layout.paragraph(sentence)
    }
  }

  text
}
