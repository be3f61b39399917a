// Decides how an edit puts the two copies of the header in order, before it writes any page.
//
// An earlier run may have died or failed as it wrote a copy, or a copy may have been damaged since.
// So a copy can be torn, or it can read well from the system's cache while the disk has an older
// header. The edit is about to reuse free pages, so neither copy may be left with a header that
// needs them: the one before the last commit, or that of an unfinished one. A sync alone wouldn't
// do, after one that failed, so each copy that's in doubt is written again.
//
// Recovery can be interrupted too, and then the next edit has only the two copies to go by. So the
// one that's written last must still look doubtful until it's durable. Equal copies put the main
// one in doubt, and unequal ones the spare. That's why a spare that's written last gets the
// header's twin, which leads to the same timeline but isn't equal to it.
//
// If a copy is unreadable, nothing vouches for the other, so a mend rewrites both. The unreadable
// one goes first, since a write could tear the only good one. It gets a header with more mends,
// which keeps both in doubt until the other has been rewritten too.
import ./header { Header }
import ./page { PageNumber }

pub const main_copy = 0
pub const spare_copy = 1

// A header to write to one copy, and to sync before anything else is written.
pub data Rewrite { place: PageNumber, contents: Header }

// Returns the writes to make, in order. `current` is the main copy, or the spare if that's
// unreadable.
pub fn plan(current: Header, main: Header?, spare: Header?) -> List<Rewrite> {
  claim keeps_timeline(result, current)

  // A copy is only left alone if both can be read, and no mend is under way. Then it's the spare if
  // they're equal, and otherwise the main copy.
  spec is_mend = main is none or spare is none or spare?.mends != current.mends
  claim result.any(write => write.place == main_copy) == (is_mend or spare == current)
  claim result.any(write => write.place == spare_copy) == (is_mend or spare != current)

  if main is none { return mend_main(current.mended()) }
  other = spare else return mend_spare(current.mended())

  // The copy with more mends is being mended. The other may be any earlier header, since it goes
  // back to what the disk has if its sync failed and the system drops it from the cache.
  if current.mends > other.mends { return mend_main(current) }
  if other.mends > current.mends { return mend_spare(Header { ..current, mends: other.mends }) }

  if other == current {
    // The main copy only ever gets what the spare already has durably.
    [Rewrite { place: main_copy, contents: current }]
  } else {
    // The spare is only ever given another header once the main copy is durable.
    [Rewrite { place: spare_copy, contents: current.twin() }]
  }
}

fn mend_main(mended: Header) -> List<Rewrite> {
  [
    Rewrite { place: main_copy, contents: mended },
    Rewrite { place: spare_copy, contents: mended.twin() },
  ]
}

fn mend_spare(mended: Header) -> List<Rewrite> {
  [Rewrite { place: spare_copy, contents: mended }, Rewrite { place: main_copy, contents: mended }]
}

// The count of mends that the copies have after these writes. The edit's own header carries it on.
pub fn mends_after(rewrites: [Rewrite]) -> Size {
  proved require rewrites.size > 0

  rewrites[0].contents.mends
}

// Whether there's a write, and each gives a copy a header that leads to the current timeline.
pub spec fn keeps_timeline(rewrites: [Rewrite], current: Header) -> Bool {
  rewrites.size > 0 and every write in rewrites {
    (write.place == main_copy or write.place == spare_copy) and write.contents.is_like(current)
  }
}
