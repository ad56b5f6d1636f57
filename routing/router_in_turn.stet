// Adds hops in turn, as `add` would, but judges a run on one link together where that's quicker.
//
// A device's log can have thousands of refusals in a row, whose loops all go back by way of the
// same distant message. A search for each would cover most of the day, and two will do for them
// all. network_batches.stet says how this fits into the path of a batch.

part of router

// Two searches don't pay for fewer hops than this.
const shortest_run = 4

// A hop that moves this many stops costs about as much as a search.
const costly_moves = 1_000

// Returns a verdict for each hop.
pub fn Router.add_in_turn(edit self, hops: [Hop]) -> List<Verdict> {
  var verdicts = List<Verdict>(), should_foresee = false, last_run: Size = 1
  for at, hop in hops {
    if at < verdicts.size { continue }

    // The second search is slower for a longer run, so runs only grow while they're foreseen.
    run = hops[at..].first_items(shortest_run * (last_run + 1))
    foreseen: List<Verdict> = if should_foresee { @foresee(run) } else { [] }
    var moves = 0
    if foreseen.is_empty() {
      outcome = @add(hop)
      moves = outcome.moves
      verdicts.push(outcome.verdict)
    } else {
      last_run = foreseen.size
      moves = @add_foreseen(run, foreseen, edit verdicts)
    }

    // A hop that's refused or costly is likely to be followed by more.
    was_refused = verdicts.last_items(max(1, foreseen.size)).any(verdict => verdict is :refused(_))
    should_foresee = was_refused or moves > costly_moves
  }

  verdicts
}

// Adds the hops that are foreseen to be accepted, and returns the most stops that one of them
// moved. Between two refusals, their order doesn't matter.
fn Router.add_foreseen(
  edit self,
  run: [Hop],
  foreseen: [Verdict],
  edit verdicts: List<Verdict>,
) -> Int {
  var accepted = List<Hop>(), most = 0
  for at, hop in run {
    match foreseen.get(at) else break {
      :accepted => {
        accepted.push(hop)
        verdicts.push(:accepted)
      }
      :refused(best) => {
        most = max(most, @insert_all(replace(edit accepted, [])))
        verdicts.push(:refused(@way_back_by_reference(hop) else best))
      }
    }
  }

  max(most, @insert_all(accepted))
}

// Returns the most stops that one of the hops moved.
fn Router.insert_all(edit self, hops: [Hop]) -> Int {
  var most = 0
  for hop in @thinned_and_shuffled(hops) { most = max(most, @insert(hop)) }
  most
}

// If there's one that refutes the hop, `add` prefers it to the best route of all.
fn Router.way_back_by_reference(self, hop: Hop) -> Route? {
  (start, mirrored_end) = (@forward.place(hop.to), @backward.place(hop.from.mirrored()))
  @expanded(try by_reference(@forward, @backward, start, mirrored_end, zero()))
}

// Returns verdicts on the first few hops, as far as it can be sure of them. A refusal has the best
// route back, which stays the best after the hops before it are accepted.
//
// One search finds the best route from the first hop's end to each hop's start. The other finds the
// cheapest from each hop's end to any of those starts, with that first lag as its credit. No route
// back can have less lag than its cost and its own credit together. And it has just that lag if the
// two routes meet, since it can then begin as one and end as the other.
fn Router.foresee(self, hops: [Hop]) -> List<Verdict> {
  first = hops.first() else return []
  run = hops[..hops.find_where(hop => not hop.shares_a_link(first)) else hops.size]
  if run.size < shortest_run or @way_back_by_reference(first) is not none { return [] }

  var outward = @backward.search_to([(first.to.mirrored(), zero())])
  var outs = List<(Hop, Route, Integer)>()
  for hop in run {
    found = outward.cheapest_from(@backward, hop.from.mirrored()) else break
    outs.push((hop, mirrored(found.route), found.cost))
  }

  // With no route back at all, no more hops on the same link can make one.
  if outs.is_empty() { return List.filled(run.size, Verdict.accepted) }

  var inward = @forward.search_to(outs.map(((hop, _, credit)) => (hop.from, credit)))
  var verdicts = List<Verdict>()
  for at, (hop, out, credit) in outs {
    found = inward.cheapest_from(@forward, hop.to) else break
    if found.cost.add(credit).compare(Integer.from_i128(hop.hair)) >= 0 {
      verdicts.push(:accepted)  // And it makes no route cheaper, so later verdicts still hold.
    } else if at == 0 {
      verdicts.push(:refused(out))
    } else if share_a_hop(out, found.route) {
      verdicts.push(:refused(without_loop(found.route + out)))
    } else {
      break
    }
  }

  verdicts
}
