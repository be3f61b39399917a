// What makes a file intact, and a commit safe. Only claims use this.
part proofs/safety

import ./clips { Source }
import ./header { Header, header_pages }
import ./image { Image, block, has_pages, header_of, page_at }
import ./node { Subtree }
import ./page { Child, Free, PageNumber, page_size }
import ./sound
import ./store { NewPage }
import ./usage { Census, Kind, entries_on, entry_for, free_entries, once_if, tally, tree_entries }

// Under this header, every sample can be played, so every total is right. And every page has
// exactly one use: as a header, in the tree, in the free list or past the end.
pub spec fn is_intact(image: Image, saved: Header) -> Bool {
  is_playable(sound.of_root(image, saved.root))
    and any limit: Limit { uses_each_page_once(image, saved, limit) }
}

pub spec fn is_playable(samples: [Source?]) -> Bool {
  every sample in samples { sample is not none }
}

pub spec data Limit { depth: Int } where depth >= 0

pub spec fn uses_each_page_once(image: Image, saved: Header, limit: Limit) -> Bool {
  every number: PageNumber {
    uses(Census { image, number, depth: limit.depth }, saved) == 1
  }
}

pub spec fn uses(census: Census, saved: Header) -> Int {
  once_if(census.number < header_pages)
    + census.of_entries(tree_entries(saved.root))
    + census.of_entries(free_entries(saved.free_list))
    + once_if(census.number >= saved.page_count)
}

// Whether it's safe to commit these pages and `next` over `saved`, to get these samples.
pub spec fn is_safe(
  before: Image,
  saved: Header,
  pages: [NewPage],
  next: Header,
  samples: [Source?],
) -> Bool {
  are_apart(pages)
    and spares_saved(before, saved, pages)
    and leads_to(before, saved, pages, next, samples)
}

// All that a commit can do to a file, wherever it's interrupted: it may leave any bytes at all in
// the headers, in the places of its new pages, and past the saved header's last page.
pub spec fn may_become(before: Image, after: Image, saved: Header, pages: [NewPage]) -> Bool {
  every number in header_pages..saved.page_count {
    block(after, number) == block(before, number) or any new in pages { new.number == number }
  }
}

// Each is a whole page with a place of its own, so none is written over a header or another.
pub spec fn are_apart(pages: [NewPage]) -> Bool {
  every new in pages {
    new.bytes.size == page_size
      and new.number >= header_pages
      and pages.count(other => other.number == new.number) == 1
  }
}

// However much of the commit is written, the saved header still leads to what it did.
pub spec fn spares_saved(before: Image, saved: Header, pages: [NewPage]) -> Bool {
  every after: Image {
    if may_become(before, after, saved, pages) {
      is_intact(after, saved)
        and sound.of_root(after, saved.root) == sound.of_root(before, saved.root)
    }
  }
}

// Once all of its pages are written, the next header leads to these samples.
pub spec fn leads_to(
  before: Image,
  saved: Header,
  pages: [NewPage],
  next: Header,
  samples: [Source?],
) -> Bool {
  every after: Image {
    if may_become(before, after, saved, pages) and has_pages(after, pages) {
      is_intact(after, next)
        and sound.of_root(after, next.root) == samples
        and header.is_proper(next)
    }
  }
}
