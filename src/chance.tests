// The pen judge knows which numbers were drawn, and that mustn't settle whose they are.
import ./draw
import ./state { State }

// Counts the ways in which its answers could have gone.
type CountingRandom { outcomes: F64 = 1.0 }

CountingRandom is Random {
  fn below(edit self, n: Int) -> Int {
    @outcomes *= F64(n)
    0
  }

  fn bytes(edit self, n: Int) -> List<u8> {
    for _ in 0..n { @outcomes *= 256.0 }
    List.filled(n, u8(0))
  }
}

test "a draw has enough chance in it to give ten shearers any pens"
    with Random = CountingRandom {} {
  var db = State {}, possible_draws = 1.0
  draw.give_pens(edit db, "open", List.filled_by(10, i => "{i}"), draw.shuffled_numbers())
  for taken in 0..10 { possible_draws *= F64(900 - taken) }
  expect Random.outcomes >= possible_draws
}
