// Decides who has a tile while someone is in the spotlight.

part of gallery

// The service's last request, without any listed callers who have left since.
type Spotlight { caller: CallerId, strip_limit: StripLimit, first_in_strip: List<CallerId> }

// The callers who have a tile, starting with the spotlight's.
fn Spotlight.shown(self, stage: Stage, callers: Map<CallerId, Caller>) -> List<CallerId> {
  // A set keeps each caller where they first appear.
  var ids = Set.of([@caller] + @first_in_strip + callers.keys()).into_list()
  ids.truncate(1 + min(@strip_limit, strip_capacity(stage)))
  ids
}
