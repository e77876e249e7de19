// Decides who has a tile while someone is in the spotlight.

part of gallery

// The service's last request, without any listed callers who have left since.
type Spotlight { caller: CallerId, strip_limit: StripLimit, first_in_strip: List<CallerId> }

spec fn Spotlight.is_among(self, callers: Map<CallerId, Caller>) -> Bool {
  callers.has(@caller) and every id in @first_in_strip { callers.has(id) }
}

// The callers who have a tile, starting with the spotlight's.
fn Spotlight.shown(self, stage: Stage, callers: Map<CallerId, Caller>) -> List<CallerId> {
  proved require @is_among(callers)

  claim 1 <= result.size <= 1 + strip_capacity(stage)
  claim result.all_distinct(id => id) and every id in result { callers.has(id) }

  // A set keeps each caller where they first appear.
  var ids = Set.of([@caller] + @first_in_strip + callers.keys()).into_list()
  ids.truncate(1 + min(@strip_limit, strip_capacity(stage)))
  ids
}
