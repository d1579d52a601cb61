// The lemmas about sweeping.
part of metabolism

// Taking a leftover away leaves everything else in its order.
proof fn keeps_the_rest(before: [Molecule], after: [Molecule], gone: Molecule, station: Station) {
  require is_leftover(gone, station)
  require any at in 0..before.size {
    before[at] == gone and after == before[..at] + before[at + 1..]
  }

  claim after.filter(molecule => not is_leftover(molecule, station))
    == before.filter(molecule => not is_leftover(molecule, station))
}

// Each bead that's waiting is either in a leftover or in something else.
proof fn splits_beads(waiting: [Molecule], station: Station) {
  claim every kind: Kind {
    beads_in(waiting, kind)
      == beads_in(waiting.filter(molecule => is_leftover(molecule, station)), kind)
        + beads_in(waiting.filter(molecule => not is_leftover(molecule, station)), kind)
  }

  if waiting.size > 0 { splits_beads(waiting[1..], station) }
}
