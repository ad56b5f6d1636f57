# Reviews

## 2027-01-08, at 6d8fbb1
I found no wrong answer, lost message or panic. The three bugs are all in a network's speed.

**Tried.** 2,600 random networks against a separate model in exact fractions, with joins, messages,
batches, withdrawals and changes of limit mixed together. They had many ties, limits from 0 to
almost 100%, stamps and rates at the ends of the Ints, and groups that never hear from the
reference. Every range, order, refusal and reason was right, and the same in a network built afresh
in another order. I timed days of messages, changing one thing at a time: order, delays, limits,
wander, bad stamps and contact with the reference. For relations, I ran the demo and timed a chain
of 20 links and a mesh tightened again and again. `stet add` works. Times are from `stet build`, on
a machine that runs the README's jobs as fast as it says or faster.

### Bugs
**1. A day of wandering clocks takes three minutes if the reference is seldom heard.**
- Input: c1 to c20 join hub at 50 ppm, with stamps in nanoseconds. Each minute, every clock takes a
  new random speed within 45 ppm. Thirty pairs exchange once a minute for a day, with delays of 50
  to 200 µs: each clock with the next in a ring, and c1 to c10 with the one ten on. Hub exchanges
  with c1 once, at the start. Add those 86,402 honest messages as they happen, and convert 100,000
  random readings onto hub.
- Right: under a minute, by rule 8 in NOTES.md, which also lets a speed wander anywhere within its
  limit. The README gives 1 to 2 s for adding and 2 to 3 s for converting.
- Seen: 38 s to add and 145 s to convert. On a like day, one batch took 76 s. With a new speed
  within 10 ppm every two minutes, adding and converting took 65 to 82 s in all. With steady speeds
  they take 2 s, and with hub heard hourly, 5 s. The ranges were true.

**2. A batch with contradictions takes a minute if the log is in order of device.**
- Input: `Day(:slow, edit rng)` from bench/day.stet, with seed 1. On its `empty_network()`, change
  c7 to `Limit.ppm(50, 1_000, 1_001)`, a wrong tick rate. Then `add_consistent(log.link_by_link())`.
- Right: 8 to 15 s, which the README gives for a batch that has contradictions. Joining devices'
  logs end to end is an ordinary way to make a batch.
- Seen: 61 s, with 4,310 refused. In order of time it takes 3.7 s, with 4,306 refused. On a like day
  with the right limits, in order of device, ten receive stamps that were a second early took 68 s,
  against 1.6 s with none.

**3. One conversion onto a very loosely limited clock can take 45 s.**
- Input: a new `empty_network()` of the same `Day`, and one batch of the messages that aren't to or
  from hub. Change c11 to 990,000 ppm, as the ticket's case 5 does for its phone. Then
  `convert("c19", 1036672581747024249, "c11")`.
- Right: 2 to 60 ms, which the README gives between two clocks that aren't the reference.
- Seen: 3 s, and 45 s at 999,999 ppm. At 100 ppm it takes 40 ms. On a like day with hub's messages
  kept, it took about 10 ms at either of the loose limits.

### Known gaps, for the owner to decide
README.md or NOTES.md names each of these. Each could hurt a user. I ran all but the last, which has
a test of its own. Clock a has joined hub at 100 ppm.
- **A bad stamp that gets in first is believed.** After hub 1,000 → a 50,012 and a 50,013 → hub
  1,020, say that a really reads 110,008 at hub 61,000. The bad hub 61,000 → a 109,990 is accepted,
  the range becomes 109,986 to 109,992, and the honest a 110,010 → hub 61,002 is refused.
- **That stamp also blocks a change of limit.** Changing a to 10 ppm then fails, and the old limit
  stays until the caller withdraws a message. This is the open question in NOTES.md.
- **A coarse clock gets wrong ranges with no warning.** Say that a keeps hub's time but moves 16 at
  a time. Hub 1,001 → a 992 and a 1,024 → hub 1,040 are accepted, and hub 1,008 converts to 990 to
  1,001, though a shows 1,008. The caller has to know to scale the stamps.
- **Small batches don't help when delays fall all day.** Such a day took 65 s singly, 68 s in
  batches of 600, and 2 s as one batch. So a live feed has no quick way in.
- **A chain accepts messages that its links would refute,** as tests/chaining.tests shows. Its
  ranges can then be wrong with no contradiction reported. A network doesn't have this gap.

Also noticed: joining a twice says "expected two different clocks, but both are a", and an unknown
clock in a network says "the relation isn't about the clock z". Neither says what went wrong.

## 2027-01-08, second review, at e965744
I found no wrong range, order or refusal. There are two new bugs, both of time or memory. The code
hasn't changed since the review above, and I didn't repeat its cases.

**Tried.** For relations, about 11,000 random meshes of 3 to 6 clocks, tightened through each other
for 14 rounds or more, with honest stamps, bad stamps or a clock outside its limit. Every honest one
settled. I also timed logs of 200,000 messages in three orders (tied, falling, at no drift and given
twice), and a chain of 300 links. For networks, 400 larger random ones, of up to 25 clocks and 400
messages with odd names, matched a separate exact model in their ends, and in orders and refusals at
the very edge of a range. I timed one-way links, coarse ticks, islands, a stepped clock, logs that
come late, a week of messages, and thousands of clocks. Times are from `stet build`.

### Bugs
**1. With one bad stamp, relations that are combined again and again double in size each round.**
- Input: clocks a to e have a relation at `Limit.ppm(100)` for each of their ten pairs. Add these
  six messages, each to its own pair's relation. All are accepted, though the third arrives 1,000
  ticks early.
  - a 400,000 → b 400,000
  - c 900,000 → a 900,000
  - b 100,000 → c 99,000
  - d 400,000 → c 400,000
  - c 300,000 → e 300,000
  - e 700,000 → d 700,000

  Then repeat the round that `Mesh.tighten` makes in drift.tests. For each pair x, y and each other
  clock m, in alphabetical order, replace xy with `xy.intersect(xm.chain(my))`. If that fails with a
  `Contradiction`, keep xy as it was and go on.
- Right: the relations stop growing, by rule 9 in NOTES.md, which doesn't ask for honest stamps. A
  contradiction names a few of the six messages. With c 100,000 in place of c 99,000, 30 rounds take
  0.03 s and under 1 MB.
- Seen: the longest contradiction lists 6 messages in round 1, 2,304 in round 10 and 4,718,592 in
  round 21. That round took 11 s, twice as long as the one before. I stopped it in round 22, at
  2.5 GB.
- It's rare, and I only saw it where the caller goes on after a `Contradiction`. Of 4,000 meshes
  with data sheet limits and one bad stamp or fast clock, 54 were still changing after 20 rounds. In
  the worst, of six clocks and 42 messages, round 10 took 28 ms and round 30 took 2.7 s.

**2. Joining 30,000 clocks takes over three minutes, with no messages at all.**
- Input: on a new `Network("hub")`, join c1 to c30000, each at `Limit.ppm(50)`.
- Right: seconds. No limit on the number of clocks is given. The README warns that many clocks are
  slower for their different limits and long routes, and this fleet has neither.
- Seen: 0.2 s for the first 1,000, 18 s for 10,000, 80 s for 20,000 and 207 s for all. Adding an
  exchange with hub for every one of them then takes 0.3 s.

### Known gaps, for the owner to decide
The README names each cause, and rule 8 doesn't cover either case.
- **The reference's log is slow to add if it comes late,** even though no delay falls. Take
  `Day(:steady, edit rng)` from bench/day.stet, with seed 1, and first add the messages that aren't
  to or from hub. Hub's 14,400, in order of time, then take 55 s singly, 51 s in batches of 600, and
  2 s as one batch.
- **Calibrated clocks are slow to join as they turn up.** Give 1,000 clocks each a random limit of
  1,000 to 100,000 ppb, and ten exchanges with hub. Joining each just before its messages takes 70
  to 86 s in all. Joining them all first takes 9 s, but those 20,000 messages then need 1 GB.
