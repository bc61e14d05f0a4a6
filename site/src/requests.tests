fn asked_in(deal: Int) -> List<Gesture> { Standing(deal, :with_requests).asked }

test asked_in {
  0    => [:moon, :rose, :bird]
  1    => [:moon, :rose, :rain]
  221  => [:moon, :rose, :rain]
  10   => [:moon, :bird, :rain]
  219  => [:tear, :boat, :heart]
  -1   => [:tear, :boat, :heart]
  -220 => [:moon, :rose, :bird]
}

test "the deals from 0 to 219 ask for every set of three, in dictionary order" {
  sets = List.filled_by(220, deal => asked_in(deal).map(gesture => Int(gesture)))
  expect sets.all(set => set.size == 3 and set[0] < set[1] < set[2])
  expect sets == sets.sorted() and Set.of(sets).size == 220
}

test "any deal asks for the set at its remainder" (deal: Int) {
  expect asked_in(deal) == asked_in((deal % 220 + 220) % 220)
}

test "only the first finished word with a requested gesture meets that request" {
  dealt = Standing(1, :with_requests)
  expect dealt.met_by(:finished("BLOOM")) == :rose
  expect [none, some(Ending.dropped("BLOO")), :finished("PIER")].all(
    ending => dealt.met_by(ending) is none and dealt.after(:add('M'), ending) == dealt
  )

  later = dealt.after(:add('M'), :finished("BLOOM"))
  expect later.asked.filter(gesture => later.is_open(gesture)) == [:moon, :rain]
  expect later.met_by(:finished("GROW")) is none
    and later.after(:add('M'), :finished("GROW")) == later
}

test "the player starts with one blank, and gains one for each request that's met" {
  dealt = Standing(1, :with_requests)
  expect dealt.blanks == 1 and Standing(1, :original).blanks == 0
  expect dealt.after(:blank('O'), none).blanks == 0
  expect dealt.after(:add('M'), :finished("BLOOM")).blanks == 2
  expect dealt.after(:blank('M'), :finished("BLOOM")).blanks == 1
}
