// Which signals `energy` and `report` list.
import ./archive { Archive }
import ./state { SignalId }

pub data Selection {
  ids: List<SignalId>,  // Each is in the first place that it was asked for.
  has_total: Bool,
}

// The signals that `look_up` gives for these names, or all of them if there's no name.
pub fn Selection.of<E>(
  archive: Archive,
  names: [Text],
  look_up: fn(Str) -> List<SignalId> fails E,
) -> Selection {
  if names.is_empty() { return Selection { ids: archive.all_ids(), has_total: true } }

  var ids = Set<SignalId>()
  for name in names { ids.extend(look_up(name)) }
  Selection { ids: ids.keys(), has_total: ids.size > 1 }
}
