import ../limit { Limit }
import ../message { Message }

fn hop(sent: Int, received: Int, receiver: Int = 1) -> Hop {
  Hop(Message("0", sent, "{receiver}", received), 0, receiver)
}

fn survivors(hops: [Hop]) -> Set<Hop> {
  Set.of(winners(hops, Scale([Limit.ppm(0), Limit.ppm(100_000), Limit.ppm(100_000)])))
}

// In 100 ticks either way, the receiver can stray by 10.
test "a hop is beaten by one before or after it that's quicker than drift can explain" {
  quick = hop(100, 100)
  expect survivors([hop(0, 11), quick, hop(200, 211)]) == Set.of([quick])
  expect survivors([hop(0, 9), quick, hop(200, 209)]).size == 3
}

test "a hop to another clock is no rival" {
  expect survivors([hop(100, 100), hop(100, 999, receiver: 2)]).size == 2
}
