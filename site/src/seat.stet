// The three puppeteers, in the order that they take their turns.

pub table Seat | title: Str {
  you          | "You"
  ines         | "Ines"
  otto         | "Otto"
}

pub const partners: List<Seat> = [:ines, :otto]

pub fn Seat.next(self) -> Seat {
  match self {
    :you => :ines
    :ines => :otto
    :otto => :you
  }
}

// One value for each puppeteer.
pub data BySeat<T> { you: T, ines: T, otto: T }

pub fn BySeat.of<T>(self, seat: Seat) -> edit T {
  match seat {
    :you => @you
    :ines => @ines
    :otto => @otto
  }
}

expect Seat.all.map(seat => seat.next()) == [:ines, :otto, :you]
expect Seat.all.map(seat => BySeat { you: 1, ines: 2, otto: 3 }.of(seat)) == [1, 2, 3]
