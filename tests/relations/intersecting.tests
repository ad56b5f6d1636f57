import drift { Contradiction, DisjointLimits, Limit, Message, Relation, WrongClock }
import ../ranges { range }
import ./samples { a_to_b, b_to_c, round_trip, ten_percent }

test "an intersection takes each end from whichever route is tighter" {
  chained = a_to_b().chain(b_to_c())
  direct = round_trip("a", "c", ten_percent(), [111, -450, -600, 109])
  expect direct.convert(110) == range(-600, -450)

  // The chain shows that c is past -525 when a is at 120. In the ten ticks before that, c gains up
  // to 12.1 by the limit of the chain, but only 11 by the direct one.
  expect chained.convert(110).earliest == -538
  expect direct.intersect(chained).convert(110) == range(-536, -450)
  expect chained.intersect(direct.reversed()).convert(110) == range(-536, -450)
}

test "routes that disagree name a loop of messages" {
  direct = round_trip("a", "c", ten_percent(), [100, 5, 6, 119])
  expect direct.intersect(a_to_b().chain(b_to_c())) fails Contradiction(found)
    and found.messages
      == [Message("c", 6, "a", 119), Message("a", 100, "b", 505), Message("b", 1_000, "c", 20)]
}

test "a message that only conflicts between a chain's corners is found from either side" {
  // The chain shows that c is past -248 when a is at 400, midway along one of its straight pieces.
  chained = a_to_b().chain(b_to_c())
  var direct = Relation("a", "c", Limit.ppm(500_000))
  direct.add(Message("a", 400, "c", -249))
  expect chained.intersect(direct) fails Contradiction(_)
  expect chained.reversed().intersect(direct) fails Contradiction(_)
}

test "a tighter limit can expose a contradiction in messages that were accepted" {
  loose = round_trip("a", "b", ten_percent(), [0, 0, 1_050, 1_000])
  expect loose.intersect(Relation("a", "b", Limit.ppm(100))) fails Contradiction(found)
    and found.messages == [Message("b", 1_050, "a", 1_000), Message("a", 0, "b", 0)]
}

test "bounds with no drift, and so no bends, can still disagree" {
  steady = Limit.ppm(0)
  chained = round_trip("a", "b", steady, [0; 4]).chain(round_trip("b", "c", steady, [0; 4]))
  expect chained.intersect(round_trip("a", "c", steady, [0, 2, 2, 0])).convert(0) == range(1, 2)
  expect chained.intersect(round_trip("a", "c", steady, [0, 3, 3, 0])) fails Contradiction(_)
}

test "an intersection needs the same clocks, and a speed that both limits allow" {
  expect a_to_b().intersect(b_to_c()) fails WrongClock.unrelated("c")
  expect a_to_b().intersect(Relation("a", "b", Limit.ppm(5, 1, 1_000))) fails DisjointLimits {}
}

test "clocks that share an oscillator can be tightened through each other again and again" {
  var audio_video = round_trip("audio", "video", Limit.ppm(0, 48_000, 90_000), [0, 90, 90, 96])
  var video_host = round_trip("video", "host", Limit.ppm(0, 90_000, 1_000), [0, 1, 1, 180])
  var audio_host = round_trip("audio", "host", Limit.ppm(0, 48_000, 1_000), [0, 9, 9, 480])
  for _ in 0..60 {
    audio_host = audio_video.chain(video_host).intersect(audio_host)
    audio_video = audio_host.chain(video_host).intersect(audio_video)
    video_host = audio_video.reversed().chain(audio_host).intersect(video_host)
  }

  expect audio_host.convert(48_000) == range(998, 1_003)
}

// Returns a chain from s to t that goes twice around a, b and c. The message from c to a was added
// to a chain through m, and the loop can only be honest if it arrives at 998 or later.
fn twice_around(arrival: Int) -> Relation {
  var closing = Relation("c", "m", Limit.ppm(0)).chain(Relation("m", "a", Limit.ppm(0)))
  closing.add(Message("c", 1_000, "a", arrival))
  lap: List<Relation> = [one_way("a", "b"), one_way("b", "c"), closing]
  var chained = one_way("s", "a")
  for link in lap + lap + [one_way("a", "t")] { chained = chained.chain(link) }
  chained
}

fn one_way(sender: Str, receiver: Str) -> Relation {
  var relation = Relation(sender, receiver, Limit.ppm(0))
  relation.add(Message(sender, 0, receiver, 0))
  relation
}

test "a route that goes twice around a loop is refused just when the loop is impossible" {
  blank = Relation("s", "t", Limit.ppm(0))
  expect twice_around(998).intersect(blank).latest(0) == twice_around(998).latest(0)
  expect twice_around(997).intersect(blank) fails Contradiction(found)
    and found.messages
      == [Message("a", 0, "b", 0), Message("b", 0, "c", 0), Message("c", 1_000, "a", 997)]
}

test "a message that a route takes twice is named once" {
  var chained = twice_around(998)
  expect chained.add(Message("t", 500, "s", 0)) fails Contradiction(found)
    and found.messages.map(message => message.sender + message.receiver)
      == ["ts", "sa", "ab", "bc", "ca", "at"]
}
