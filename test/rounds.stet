// Checks that 200 rounds among five clocks' relations take under a second, though one stamp is bad.

import ../bench/mesh as meshes { five_clocks, six_messages }
import ../bench/timing { exit_code, time_of }

fn main() -> u8 {
  var mesh = five_clocks(six_messages(99_000))
  taken = time_of(() => {
    for _ in 0..200 { _ = mesh.tighten() }
  })

  Console.print("200 rounds: {taken.ms()} ms")
  exit_code([taken < 1s])
}
