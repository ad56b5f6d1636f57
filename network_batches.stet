// The path of a batch. It has to end as if each message had been added in turn, and all that
// follows only saves time. Order only matters among messages that disagree, so a stretch of the
// batch, which at first is all of it, takes the first of these three ways that applies.
//
// 1. If it's short beside what's held, it's added *in turn* (routing/router_in_turn.stet). After a
//    hop that's refused or costly, the verdicts on a run along one link are *foreseen* together,
//    and the hops that it accepts are thinned and shuffled as below.
// 2. Unless it closely follows a refusal, it's tried *at once* on a copy of the router
//    (routing/router_at_once.stet). Its hops are *thinned* to those that no rival beats
//    (routing/rivals.stet), *shuffled*, and added one by one. If that moves too many stops, the
//    rest are *settled* together (routing/graph_settling.stet). An impossible loop ends the try.
// 3. Otherwise, or if that try fails, it's *halved*, and each half starts again from 1.
//
// A withdrawal or a change of limit adds all of the held messages at once, in `Network.holding`.

part of network

// Trying a stretch on a copy doesn't pay if the network holds this many times as much.
const batch_ratio = 64

// Nor does it pay within this many messages of a refusal, since a fault seldom causes just one.
const refusal_spacing = 100

// `follows_refusal` says that one of the messages just before these was refused.
fn Network.add_in_halves(
  edit self,
  messages: [Message],
  follows_refusal: Bool = false,
) -> List<Contradiction> {
  proved require every message in messages { @can_carry(message) }
  decreases messages.size
  claim @has_sifted(old self, messages, result)

  if messages.size <= 1 + @held.size / batch_ratio { return @add_in_turn(messages) }
  if not follows_refusal and @add_at_once(messages) { return [] }

  middle = messages.size / 2
  refused = @add_in_halves(messages[..middle], follows_refusal)
  has_just_refused =
    messages[..middle].last_items(refusal_spacing).any(message => not @held.has(message))
  refused + @add_in_halves(messages[middle..], has_just_refused)
}

// Returns false, and changes nothing, unless the messages all agree.
fn Network.add_at_once(edit self, messages: [Message]) -> Bool {
  proved require every message in messages { @can_carry(message) }
  claim if result { @has_sifted(old self, messages, []) } else { identical(self, old self) }

  fresh = Set.of(messages).difference(@held)
  trial = copy @router
  @router = trial.with_all_at_once(@hops_of(fresh)) else return false
  @held.add_all(fresh)
  true
}

fn Network.add_in_turn(edit self, messages: [Message]) -> List<Contradiction> {
  proved require every message in messages { @can_carry(message) }
  claim @has_sifted(old self, messages, result)

  fresh = messages.filter(message => not @held.has(message))
  verdicts = @router.add_in_turn(fresh.map(message => @hop_of(message)))
  var refused = List<Contradiction>()
  for index, message in fresh {
    invariant @has_sifted(old self, fresh[..index], refused)

    match verdicts.get(index) else panic("each hop has a verdict") {
      :accepted => _ = @held.add(message)
      :refused(back) => refused.push(@refutation(message, back))
    }
  }

  refused
}

// Starts the search afresh, and returns a network with just these clocks and messages. If the
// messages disagree, this fails with a loop of them.
fn Network.holding(reference: Str, take limits: Limits, take held: Set<Message>) -> Network
    fails Contradiction {
  blank = Router(limits.values())
  var network = Network { reference, limits, held, router: blank }
  hops = network.hops_of(network.held)
  network.router = blank.with_all_at_once(hops) else {
    found = blank.first_loop(hops) else panic("hops that disagree have a loop")
    fail network.refutation(network.held_message(found.hop), found.back)
  }

  network.record_new_shortcuts()
  network
}
