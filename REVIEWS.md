# Reviews

## 2027-01-08, at 6d8fbb1
I found no wrong answer, lost message or panic. The three bugs are all in a network's speed.

**Tried.** 2,600 random networks against a separate model in exact fractions, with joins, messages,
batches, withdrawals and changes of limit mixed together. They had many ties, limits from 0 to
almost 100%, stamps and rates at the ends of the Ints, and groups that never hear from the
reference. Every range, order, refusal and reason was right, and the same in a network built afresh
in another order. I timed days of messages, changing one thing at a time: order, delays, limits,
wander, bad stamps and contact with the reference. For relations, I ran the demo and timed a chain
of 20 links and a mesh tightened again and again. `stet add` works. Times are from `stet build`, on
a machine that runs the README's jobs as fast as it says or faster.

### Bugs
**1. A day of wandering clocks takes three minutes if the reference is seldom heard.**
- Input: c1 to c20 join hub at 50 ppm, with stamps in nanoseconds. Each minute, every clock takes a
  new random speed within 45 ppm. Thirty pairs exchange once a minute for a day, with delays of 50
  to 200 µs: each clock with the next in a ring, and c1 to c10 with the one ten on. Hub exchanges
  with c1 once, at the start. Add those 86,402 honest messages as they happen, and convert 100,000
  random readings onto hub.
- Right: under a minute, by rule 8 in NOTES.md, which also lets a speed wander anywhere within its
  limit. The README gives 1 to 2 s for adding and 2 to 3 s for converting.
- Seen: 38 s to add and 145 s to convert. On a like day, one batch took 76 s. With a new speed
  within 10 ppm every two minutes, adding and converting took 65 to 82 s in all. With steady speeds
  they take 2 s, and with hub heard hourly, 5 s. The ranges were true.

**2. A batch with contradictions takes a minute if the log is in order of device.**
- Input: `Day(:slow, edit rng)` from bench/day.stet, with seed 1. On its `empty_network()`, change
  c7 to `Limit.ppm(50, 1_000, 1_001)`, a wrong tick rate. Then `add_consistent(log.link_by_link())`.
- Right: 8 to 15 s, which the README gives for a batch that has contradictions. Joining devices'
  logs end to end is an ordinary way to make a batch.
- Seen: 61 s, with 4,310 refused. In order of time it takes 3.7 s, with 4,306 refused. On a like day
  with the right limits, in order of device, ten receive stamps that were a second early took 68 s,
  against 1.6 s with none.

**3. One conversion onto a very loosely limited clock can take 45 s.**
- Input: a new `empty_network()` of the same `Day`, and one batch of the messages that aren't to or
  from hub. Change c11 to 990,000 ppm, as the ticket's case 5 does for its phone. Then
  `convert("c19", 1036672581747024249, "c11")`.
- Right: 2 to 60 ms, which the README gives between two clocks that aren't the reference.
- Seen: 3 s, and 45 s at 999,999 ppm. At 100 ppm it takes 40 ms. On a like day with hub's messages
  kept, it took about 10 ms at either of the loose limits.

### Known gaps, for the owner to decide
README.md or NOTES.md names each of these. Each could hurt a user. I ran all but the last, which has
a test of its own. Clock a has joined hub at 100 ppm.
- **A bad stamp that gets in first is believed.** After hub 1,000 → a 50,012 and a 50,013 → hub
  1,020, say that a really reads 110,008 at hub 61,000. The bad hub 61,000 → a 109,990 is accepted,
  the range becomes 109,986 to 109,992, and the honest a 110,010 → hub 61,002 is refused.
- **That stamp also blocks a change of limit.** Changing a to 10 ppm then fails, and the old limit
  stays until the caller withdraws a message. This is the open question in NOTES.md.
- **A coarse clock gets wrong ranges with no warning.** Say that a keeps hub's time but moves 16 at
  a time. Hub 1,001 → a 992 and a 1,024 → hub 1,040 are accepted, and hub 1,008 converts to 990 to
  1,001, though a shows 1,008. The caller has to know to scale the stamps.
- **Small batches don't help when delays fall all day.** Such a day took 65 s singly, 68 s in
  batches of 600, and 2 s as one batch. So a live feed has no quick way in.
- **A chain accepts messages that its links would refute,** as tests/chaining.tests shows. Its
  ranges can then be wrong with no contradiction reported. A network doesn't have this gap.

Also noticed: joining a twice says "expected two different clocks, but both are a", and an unknown
clock in a network says "the relation isn't about the clock z". Neither says what went wrong.
