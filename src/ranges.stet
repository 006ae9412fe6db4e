// Collapsing cited provisions into ranges, such as "(a) to (c)".

// A provision, by its parent's address and its position among its siblings. Ranges go by position
// and not by number, so 4, 5 and 6 stop being one when 5.1 is inserted.
pub data Place { parent: List<Int>, position: Size }

// The siblings from `first` through `last`. They're the same for a provision that's cited alone.
pub data Span { parent: List<Int>, first: Size, last: Size }

pub spec fn covers(spans: [Span], place: Place) -> Bool {
  any span in spans {
    span.parent == place.parent and span.first <= place.position <= span.last
  }
}

// The spans are in reading order. `cited` may be in any order, and may have repeats.
pub fn collapse(cited: [Place]) -> List<Span> {
  claim every place: Place { covers(result, place) == cited.has(place) }
  claim every span in result { span.last == span.first or span.last >= span.first + 2 }

  var spans = split_pairs(runs(cited.sorted_by(place => (place.parent, place.position))))
  spans.sort_by(span => span.parent + [span.first])
  spans
}

fn runs(sorted: [Place]) -> List<Span> {
  claim every place: Place { covers(result, place) == sorted.has(place) }
  claim every span in result { span.first <= span.last }

  var spans = List<Span>()
  for place in sorted {
    if spans.last() is some(run)
        and run.parent == place.parent
        and run.first <= place.position <= run.last + 1 {
      spans[spans.size - 1].last = max(run.last, place.position)
    } else {
      spans.push(Span { parent: place.parent, first: place.position, last: place.position })
    }
  }

  spans
}

// Two in a row are written "(a) and (b)", and not as a range.
fn split_pairs(spans: [Span]) -> List<Span> {
  require every span in spans { span.first <= span.last }
  claim every place: Place { covers(result, place) == covers(spans, place) }
  claim every span in result { span.last == span.first or span.last >= span.first + 2 }

  var split = List<Span>()
  for span in spans {
    if span.last == span.first + 1 {
      split.push(Span { ..span, last: span.first })
      split.push(Span { ..span, first: span.last })
    } else {
      split.push(span)
    }
  }

  split
}
