fn sections(positions: [Size]) -> List<(Size, Size)> {
  collapse(positions.map(position => Place { parent: [], position }))
    .map(span => (span.first, span.last))
}

test "three or more in a row become a range" {
  expect sections([]) == []
  expect sections([3, 4]) == [(3, 3), (4, 4)]
  expect sections([7, 3, 5, 4, 4, 9, 8, 10, 12]) == [(3, 5), (7, 10), (12, 12)]
}

test "a range stays under one parent, and isn't broken by what's inside it" {
  places = [
    Place { parent: [], position: 0 },
    Place { parent: [1], position: 3 },
    Place { parent: [], position: 1 },
    Place { parent: [], position: 2 },
    Place { parent: [], position: 4 },
  ]
  expect collapse(places) == [
    Span { parent: [], first: 0, last: 2 },
    Span { parent: [1], first: 3, last: 3 },
    Span { parent: [], first: 4, last: 4 },
  ]
}
