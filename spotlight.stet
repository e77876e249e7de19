// Decides who has a tile while someone is in the spotlight.

part of gallery

// The service's last request, without any listed callers who have left since.
type Spotlight { caller: CallerId, strip_limit: StripLimit, first_in_strip: List<CallerId> }

spec fn Spotlight.is_among(self, callers: Map<CallerId, Caller>) -> Bool {
  callers.has(@caller) and every id in @first_in_strip { callers.has(id) }
}

// The callers who have a tile, starting with the spotlight's.
fn Spotlight.shown(self, stage: Stage, callers: Map<CallerId, Caller>) -> List<CallerId> {
  proved require @is_among(callers)

  claim result.size == 1 + min(callers.size - 1, min(@strip_limit, strip_capacity(stage)))
  claim result[0] == @caller and are_front_of(result, @queue(callers.keys()))
  claim result.all_distinct(id => id) and every id in result { callers.has(id) }

  queue = [@caller] + @first_in_strip + callers.keys()
  most = 1 + min(@strip_limit, strip_capacity(stage))
  ids = first_distinct(queue, most)
  proof pigeonhole(ids, id => id, callers.keys())
  prove if ids.size < most { callers.size <= ids.size } by {
    pigeonhole(callers.keys(), id => id, ids)
  }

  ids
}

// The first callers in a queue, without repeats, up to `most` of them.
fn first_distinct(queue: [CallerId], most: Int) -> List<CallerId> {
  proved require most >= 1

  claim are_front_of(result, queue) and result.all_distinct(id => id)
  claim every id in result { queue.has(id) }
  claim result.size == most or (result.size < most and every id in queue { result.has(id) })
  claim result.first() == queue.first()

  var ids = List<CallerId>(), seen = Set<CallerId>()
  for at, id in queue {
    invariant ids.size < most and are_front_of(ids, queue) and ids.all_distinct(other => other)
    invariant every other: CallerId {
      seen.has(other) == ids.has(other) and ids.has(other) == queue[..at].has(other)
    }

    invariant ids.first() == queue[..at].first()

    if seen.add(id) { ids.push(id) }
    if ids.size == most { break }
  }

  ids
}
