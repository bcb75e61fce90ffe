// Runs that report silences, and the one case in which `idle` panics.

import red { Average, Config, Ecn, Gateway, Verdict }
import sim
import tasks
import ./fixtures { drain, holding, key, offer, packets, small, small_with_marking, typical }

test "a silence clears old congestion, but only if the gateway is told of it" {
  var gateway = Gateway<Int>.new(typical, key)
  for n in 0..5000 { _ = gateway.offer(u64(n), n) }
  while gateway.dequeue() is not none {}
  expect gateway.offer(5000, 0).0.verdict == :forced_drop
  gateway.idle(1000)
  expect gateway.offer(5001, 0).0.verdict == :admitted
}

test "a calm spell doesn't reset the counter" {
  var gateway = Gateway<u64>.new(small, key)
  for n in u64(1)..=100 {
    _ = offer(edit gateway, n)
    expect gateway.dequeue() == n
  }

  gateway.idle(1000)
  expect gateway.since_drop == 100
  expect offer(edit gateway, 101) == (:admitted, 0.0, 0.0, 101)
  expect offer(edit gateway, 102) == (:admitted, 1.0, 0.0, 102)
  expect offer(edit gateway, 103) == (:admitted, 2.0, 0.0, 103)
  expect offer(edit gateway, 104) == (:early_drop, 3.0, 1.0, 0)
}

test "one long silence rounds differently from several short ones" {
  config = Config { ..small, weight: typical.weight }
  var once = holding(10, config), split = holding(10, config)
  _ = drain(edit once)
  _ = drain(edit split)
  expect once.average.units == 384_492_693

  once.idle(10)
  for _ in 0..10 { split.idle(1) }
  expect once.average.units == 376_871_679
  expect split.average.units == 376_871_675
}

test "a simulator can report its link's idle slots before every arrival" {
  var gateway = Gateway<u64>.new(small, key), now: u64 = 0, silences = List<u64>()
  for n, slot in [u64(0), 5, 5, 5, 20] {
    // The link sends a packet in each slot, for as long as it has one.
    while now < slot and gateway.dequeue() is not none { now += 1 }
    gateway.idle(slot - now)
    silences.push(slot - now)
    now = slot
    expect gateway.offer(u64(n), u64(n)).0.verdict == :admitted
  }

  expect silences == [0, 4, 0, 0, 12]
}

test "silences of no slots alter no decision" {
  reports_silences = each(false, true)
  var gateway = Gateway<u64>.new(small, key), verdicts = List<Verdict>()
  for n in u64(1)..=8 {
    if reports_silences { gateway.idle(0) }
    verdicts.push(gateway.offer(n, n).0.verdict)
  }

  if reports_silences { gateway.idle(0) }
  expect verdicts[..4] == [Verdict.admitted; 4]
  expect verdicts[4..] == [Verdict.early_drop, :early_drop, :admitted, :early_drop]
  expect gateway.average == Average.whole(5) and gateway.since_drop == 0
  for n in [u64(1), 2, 3, 4, 7] { expect gateway.dequeue() == n }
  expect gateway.length() == 0
}

test "a silence of no slots keeps the waiting packets and their marks" {
  var gateway = holding(4, small_with_marking, :capable)
  expect offer(edit gateway, 5, :capable).0 == :marked
  gateway.idle(0)
  expect gateway.length() == 5 and gateway.average == Average.whole(4) and gateway.since_drop == 0
  expect drain(edit gateway) == packets([1, 2, 3, 4], :capable) + packets([5], :marked)
}

test "a silence of a slot or more while packets are waiting is a mistake, and panics" {
  slots = each(u64(1), 2, 1 << 32, u64.max_value())

  // Either one plain packet waits, or five capable ones of which the last is marked.
  (config, ecn, last) = each((typical, Ecn.plain, 1), (small_with_marking, Ecn.capable, 5))
  sim.allow_panics(1)
  expect tasks.isolated(() => {
    var gateway = Gateway<u64>.new(config, key)
    for n in 1..=last { _ = gateway.offer(u64(n), u64(n), ecn) }
    gateway.idle(slots)
  }) fails tasks.StopReport { .. }
}
