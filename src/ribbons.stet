// The two teams and their ribbons. A dancer is known by the ribbon that they hold.

pub table Team | title: Str {
  red          | "Red"
  blue         | "Blue"
}

pub table rival(team: Team) -> Team {
  :red  => :blue
  :blue => :red
}

pub table Ribbon | team: Team | width: Int | label: Str {
  r1             | :red       | 1          | "R1"
  r2             | :red       | 2          | "R2"
  r3             | :red       | 3          | "R3"
  r4             | :red       | 4          | "R4"
  b1             | :blue      | 1          | "B1"
  b2             | :blue      | 2          | "B2"
  b3             | :blue      | 3          | "B3"
  b4             | :blue      | 4          | "B4"
}
