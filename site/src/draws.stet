// Drawing tiles from the bag. A rack is filled with letters that it lacks, each as likely as it's
// common in the word list.
import random
import ./rack { Rack }
import ./seat { BySeat, Seat }
import ./words

pub fn refilled_racks(racks: BySeat<Rack>, edit bag: random.Rng) -> BySeat<Rack> {
  proved require every seat: Seat { can_refill(racks.of(seat)) }
  claim every seat: Seat { is_refill(result.of(seat), racks.of(seat)) }

  you = refilled(racks.you, edit bag)
  ines = refilled(racks.ines, edit bag)
  otto = refilled(racks.otto, edit bag)
  BySeat { you, ines, otto }
}

fn refilled(own: Rack, edit bag: random.Rng) -> Rack {
  proved require can_refill(own)
  claim is_refill(result, own)

  var filled = own
  for size in own.size()..rack.full_size {
    // The rack has kept its tiles, and gained one new letter on each pass.
    invariant filled.could_follow(own, size - own.size())

    choices = filled.missing()
    drawn = bag.weighted(choices.map(words.frequency)) else panic("every letter is in some word")
    proof rack.one_more_draw(filled, own, size - own.size(), choices[drawn])
    filled = filled.plus(choices[drawn])
  }

  filled
}

spec fn can_refill(own: Rack) -> Bool {
  own.is_within(rack.every_letter) and own.size() <= rack.full_size
}

spec fn is_refill(full: Rack, own: Rack) -> Bool {
  full.could_follow(own, rack.full_size - own.size())
}
