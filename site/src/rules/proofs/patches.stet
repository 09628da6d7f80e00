part of patches

proof fn stays_connected(patches: [Patch], from: Patch, added: Patch, barriers: [Line]) {
  require is_connected(patches, barriers) and patches.has(from) and are_open(from, added, barriers)
  claim is_connected(patches + [added], barriers)

  prove every picked: List<Patch> {
    if is_closed(patches + [added], picked, barriers) { is_all_or_none(patches + [added], picked) }
  } by {
    prove is_closed(patches, picked, barriers)
    prove picked.has(from) == picked.has(added)
  }
}

proof fn order_is_ignored(a: [Patch], b: [Patch], barriers: [Line]) {
  require is_connected(a, barriers)
  require every patch in a { b.has(patch) }
  require every patch in b { a.has(patch) }
  claim is_connected(b, barriers)

  prove every picked: List<Patch> {
    if is_closed(b, picked, barriers) { is_all_or_none(b, picked) }
  } by {
    prove is_closed(a, picked, barriers)
  }
}

pub proof fn fewer_barriers_still_connect(patches: [Patch], barriers: [Line], extra: Line) {
  require is_connected(patches, barriers + [extra])
  claim is_connected(patches, barriers)

  prove every picked: List<Patch> {
    if is_closed(patches, picked, barriers) { is_all_or_none(patches, picked) }
  } by {
    prove is_closed(patches, picked, barriers + [extra])
  }
}
