// Shows that no narrower range would be safe. For each end of a range, it makes up clocks that keep
// to their limits, that could have stamped every accepted message, and that really read that end.

import drift { Contradiction, Limit, Message, Relation }
import ./ratio { Ratio }

const names: List<Text> = ["a", "b", "c", "d"]

type Stamp = Int where -30 <= it <= 30
type Tenths = Int where 0 <= it <= 9
type Rate = Int where 1 <= it <= 3
type Pace = ahead | behind

type Stamps { is_reply: Bool, source: Stamp, target: Stamp }
type Link { drift: Tenths, source_hz: Rate, target_hz: Rate, messages: [Stamps; 6] }

// A target that's as far ahead, or as far behind, as a link's accepted messages let it be.
type Witness { link: Link, accepted: List<Stamps>, pace: Pace }

// Far less of a tick than any gap that these small numbers can leave.
fn hair() -> Ratio { Ratio(1, 100_000_000) }

fn last_instant(reading: Int) -> Ratio { Ratio(reading + 1).minus(hair()) }

fn Link.gain(self, source_ticks: Ratio, tenths: Int) -> Ratio {
  source_ticks.times(Ratio((10 + tenths) * @target_hz, 10 * @source_hz))
}

// Returns the least and the most that the target can gain, forward or back.
fn Link.gains(self, source_ticks: Ratio) -> (Ratio, Ratio) {
  (slow, fast) = (@gain(source_ticks, -@drift), @gain(source_ticks, @drift))
  (slow.min(fast), slow.max(fast))
}

// Returns the relation and the messages that it accepted. Two slow ones give it a range.
fn Link.relate(self, source: Str, target: Str) -> (Relation, List<Stamps>) {
  var relation = Relation(source, target, Limit.ppm(@drift * 100_000, @source_hz, @target_hz))
  var accepted = List<Stamps>()
  slow: List<Stamps> = [
    Stamps { is_reply: false, source: -30, target: 30 },
    Stamps { is_reply: true, source: 30, target: -30 },
  ]

  for stamps in slow + @messages {
    message = if stamps.is_reply {
      Message(target, stamps.target, source, stamps.source)
    } else {
      Message(source, stamps.source, target, stamps.target)
    }

    relation.add(message) catch Contradiction(_) { continue }
    accepted.push(stamps)
  }

  (relation, accepted)
}

// Returns the target's position when the source's is x.
fn Witness.position(self, x: Ratio) -> Ratio {
  var position: Ratio? = none
  for stamps in @accepted {
    if @pace == :ahead and not stamps.is_reply {
      most = last_instant(stamps.target).plus(@link.gains(x.minus(Ratio(stamps.source))).1)
      position = most.min(position else most)
    } else if @pace == :behind and stamps.is_reply {
      least = Ratio(stamps.target).plus(@link.gains(x.minus(last_instant(stamps.source))).0)
      position = least.max(position else least)
    }
  }

  position else never
}

fn Witness.expect_possible(self) {
  for stamps in @accepted {
    if stamps.is_reply {
      expect @position(last_instant(stamps.source)).floor() >= stamps.target
    } else {
      expect @position(Ratio(stamps.source)).floor() <= stamps.target
    }
  }

  (least, most) = @link.gains(Ratio(4))
  for x in -36..36 by 4 {
    gained = @position(Ratio(x + 4)).minus(@position(Ratio(x)))
    expect not gained.is_below(least) and not most.is_below(gained)
  }
}

test "possible clocks read each end of a range, over one link or a chain" (
  links: [Link; 3],
  reading: Stamp,
  pace: Pace,
) {
  var chained: Relation? = none
  var position = if pace == :ahead { last_instant(reading) } else { Ratio(reading) }
  for i, link in links {
    (next, accepted) = link.relate(names[i], names[i + 1])
    witness = Witness { link, accepted, pace }
    witness.expect_possible()
    position = witness.position(position)

    relation = if chained is some(earlier) { earlier.chain(next) } else { next }
    range = relation.convert(reading)
    expect position.floor() == if pace == :ahead { range.latest } else { range.earliest }
    chained = relation
  }
}
