fn asked_in(deal: Int) -> List<Gesture> { Standing(deal, :with_requests).asked }

test asked_in {
  0    => [:moon, :rose, :bird]
  1    => [:moon, :rose, :rain]
  221  => [:moon, :rose, :rain]
  10   => [:moon, :bird, :rain]
  219  => [:tear, :boat, :heart]
  -1   => [:tear, :boat, :heart]
  -220 => [:moon, :rose, :bird]
}

test "the deals from 0 to 219 ask for every set of three, in dictionary order" {
  sets = List.filled_by(220, deal => asked_in(deal).map(gesture => Int(gesture)))
  expect sets.all(set => set.size == 3 and set[0] < set[1] < set[2])
  expect sets == sets.sorted() and Set.of(sets).size == 220
}

test "any deal asks for the set at its remainder" (deal: Int) {
  expect asked_in(deal) == asked_in((deal % 220 + 220) % 220)
}
