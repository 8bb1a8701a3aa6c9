// Finds the rows of an order that share a number.
import ./phone { Range }

// The numbers that a row lists, if they could be read, and the key of its order.
pub data Listing { order_key: Text, numbers: Range? }

pub spec fn Listing.shares_with(self, other: Listing) -> Bool {
  @order_key == other.order_key
    and @numbers is some(own)
    and other.numbers is some(others)
    and own.first.value() <= others.last.value()
    and others.first.value() <= own.last.value()
}

pub spec fn is_duplicate(listings: [Listing], at: Int) -> Bool {
  0 <= at < listings.size
    and any other in 0..listings.size { other != at and listings[at].shares_with(listings[other]) }
}

// A listing's position, and the values of its first and last numbers.
data Span { at: Size, first: Int, last: Int }

// Returns whether each listing shares a number with another of its order.
pub fn find(listings: [Listing]) -> List<Bool> {
  claim result.size == listings.size
  claim every at in 0..listings.size { result[at] == is_duplicate(listings, at) }

  // Taken by their first numbers, a span overlaps an earlier one only if it overlaps the one that
  // reaches furthest. Any other that it overlaps also overlaps that one, and so is already marked.
  var marked = List.filled(listings.size, false), furthest = Map<Text, Span>()
  spans = sorted_spans(listings)
  for done, span in spans {
    invariant every at in 0..listings.size {
      if marked[at] { is_duplicate(listings, at) }
    }

    invariant every key, far in furthest {
      far.is_of(listings)
        and listings[far.at].order_key == key
        and any i in 0..done { spans[i] == far }
    }

    invariant every i in 0..done {
      furthest.get(listings[spans[i].at].order_key) is some(far) and spans[i].last <= far.last
    }

    invariant every j in 0..done {
      every i in 0..j {
        if listings[spans[i].at].shares_with(listings[spans[j].at]) {
          marked[spans[i].at] and marked[spans[j].at]
        }
      }
    }

    order_key = listings[span.at].order_key
    if furthest.get(order_key) is some(earlier) and span.first <= earlier.last {
      marked[earlier.at] = true
      marked[span.at] = true
      if span.last <= earlier.last { continue }
    }

    furthest[order_key] = span
  }

  marked
}

spec fn Span.is_of(self, listings: [Listing]) -> Bool {
  @at < listings.size
    and listings[@at].numbers is some(range)
    and @first == range.first.value()
    and @last == range.last.value()
}

// One span for each listing that has numbers, in the order of their first numbers.
fn sorted_spans(listings: [Listing]) -> List<Span> {
  claim every span in result { span.is_of(listings) }
  claim every at, listing in listings {
    listing.numbers is none or any span in result { span.at == at }
  }

  claim result.all_distinct(span => span.at)
  claim result.sorted((a, b) => a.first < b.first)

  var spans = List<Span>()
  for at, listing in listings {
    invariant every span in spans { span.is_of(listings) and span.at < at }

    if listing.numbers is some(range) {
      spans.push(Span { at, first: range.first.value(), last: range.last.value() })
    }
  }

  spans.sort_by_int(span => span.first)
  spans
}
