// What a whole tick does to one larva, when the others move before and after it. This is only for
// proofs.
import ./larva { Larva, takes_turn }
import ./sheet { GalleryId, Sheet, carries_on }

// The larva took one turn, on the sheet as it found it, and nothing else touched its gallery.
pub spec fn had_one_turn(larva: Larva, start: Sheet, after: Larva, end: Sheet) -> Bool {
  opaque
  any found: Sheet {
    any left: Sheet {
      spares(larva.gallery, start, found)
        and takes_turn(larva, found, after, left)
        and spares(larva.gallery, left, end)
    }
  }
}

pub spec fn spares(id: GalleryId, before: Sheet, after: Sheet) -> Bool {
  carries_on(before, after)
    and id < before.galleries.size
    and after.galleries[id] == before.galleries[id]
}

pub proof fn turn_is_had(
  larva: Larva,
  start: Sheet,
  found: Sheet,
  after: Larva,
  left: Sheet,
  end: Sheet,
) {
  require spares(larva.gallery, start, found) and spares(larva.gallery, left, end)
  require takes_turn(larva, found, after, left)
  claim had_one_turn(larva, start, after, end)
}

// Others may move before or after a larva's turn, if they spare its gallery.
pub proof fn others_may_move(
  larva: Larva,
  earlier: Sheet,
  start: Sheet,
  after: Larva,
  end: Sheet,
  later: Sheet,
) {
  require had_one_turn(larva, start, after, end)
  require spares(larva.gallery, earlier, start) and spares(larva.gallery, end, later)
  claim had_one_turn(larva, earlier, after, later)

  prove every found: Sheet {
    every left: Sheet {
      if spares(larva.gallery, start, found)
          and takes_turn(larva, found, after, left)
          and spares(larva.gallery, left, end) {
        had_one_turn(larva, earlier, after, later)
      }
    }
  } by {
    turn_is_had(larva, earlier, found, after, left, later)
  }
}
