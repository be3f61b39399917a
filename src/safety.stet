// What makes a file intact, and a commit safe. Only claims use this.
part proofs/safety, proofs/steps, proofs/commits

import ./clips { Source }
import ./header { Header, Steps, header_pages, step_count }
import ./image { Image, block, has_pages, header_of, page_at }
import ./node { Subtree }
import ./page { Child, Entry, Link, PageNumber, Root, Stack, Step, page_size }
import ./sound
import ./store { NewPage }
import ./usage {
  Census, Kind, entries_on, entry_for, free_entries, history_entries, is_kept, once_if, stack_depth,
  stack_entries, tally, tree_entries, tree_or_list_depth,
}
import ./versions {
  Action, clips_after, clips_at, clips_of, stack_at, steps_at, steps_in, steps_on, versions_of,
}

// Under this header, every sample of every version can be played, so every total is right. And
// every page has exactly one use: as a header, in the tree, in the history, in the free list or
// past the end.
pub spec fn is_intact(image: Image, saved: Header) -> Bool {
  is_playable(sound.of_root(image, saved.root))
    and any limit: Limit { is_whole(image, saved, limit) }
}

pub spec fn is_whole(image: Image, saved: Header, limit: Limit) -> Bool {
  uses_each_page_once(image, saved, limit)
    and has_steps(image, limit, saved.root, saved.history.undo)
    and has_steps(image, limit, saved.root, saved.history.redo)
}

// A stack has as many steps as the header says, and they can be taken one after another.
pub spec fn has_steps(image: Image, limit: Limit, from: Root?, saved: Steps?) -> Bool {
  steps_at(image, saved).size == step_count(saved)
    and is_chain(image, limit, from, steps_at(image, saved))
}

pub spec fn is_chain(image: Image, limit: Limit, from: Root?, steps: [Step]) -> Bool {
  step = steps.last() else return true
  is_step(image, limit, from, step) and is_chain(image, limit, step.root, steps[..steps.size - 1])
}

pub spec fn is_step(image: Image, limit: Limit, from: Root?, step: Step) -> Bool {
  opaque

  is_playable(sound.of_root(image, step.root)) and every number: PageNumber {
    is_exchange(Census { image, number, depth: limit.depth }, from, step)
  }
}

// Taking a step swaps one tree and list for another, and the two pairs have just the same pages.
pub spec fn is_exchange(census: Census, from: Root?, step: Step) -> Bool {
  here = census.of_entries(tree_entries(from)) + census.of_entries([:bundle(step.held)])
  there = census.of_entries(tree_entries(step.root)) + census.of_entries([:bundle(step.other)])
  here == there and here <= 1
}

pub spec fn is_playable(samples: [Source?]) -> Bool {
  every sample in samples { sample is not none }
}

pub spec data Limit { depth: Int } where depth >= 0

pub spec fn uses_each_page_once(image: Image, saved: Header, limit: Limit) -> Bool {
  every number: PageNumber {
    uses(Census { image, number, depth: limit.depth }, saved) == 1
  }
}

pub spec fn uses(census: Census, saved: Header) -> Int {
  once_if(census.number < header_pages)
    + census.of_versions(saved)
    + census.of_entries(free_entries(saved.free_list))
    + once_if(census.number >= saved.page_count)
}

// All that's promised of a commit: it's safe, and leaves the versions that this action should.
pub spec fn is_right(
  before: Image,
  saved: Header,
  pages: [NewPage],
  next: Header,
  samples: [Source?],
  action: Action,
) -> Bool {
  is_safe(before, saved, pages, next, samples) and performs(before, saved, pages, next, action)
}

// Whether it's safe to commit these pages and `next` over `saved`, to get these samples.
pub spec fn is_safe(
  before: Image,
  saved: Header,
  pages: [NewPage],
  next: Header,
  samples: [Source?],
) -> Bool {
  are_apart(pages)
    and spares_saved(before, saved, pages)
    and leads_to(before, saved, pages, next, samples)
}

// All that a commit can do to a file, wherever it's interrupted: it may leave any bytes at all in
// the headers, in the places of its new pages, and past the saved header's last page.
pub spec fn may_become(before: Image, after: Image, saved: Header, pages: [NewPage]) -> Bool {
  every number in header_pages..saved.page_count {
    block(after, number) == block(before, number) or any new in pages { new.number == number }
  }
}

// Each is a whole page with a place of its own, so none is written over a header or another.
pub spec fn are_apart(pages: [NewPage]) -> Bool {
  every new in pages {
    new.bytes.size == page_size
      and new.number >= header_pages
      and pages.count(other => other.number == new.number) == 1
  }
}

// However much of the commit is written, the saved header still leads to what it did.
pub spec fn spares_saved(before: Image, saved: Header, pages: [NewPage]) -> Bool {
  every after: Image {
    if may_become(before, after, saved, pages) {
      is_intact(after, saved)
        and sound.of_root(after, saved.root) == sound.of_root(before, saved.root)
        and versions_of(after, saved) == versions_of(before, saved)
    }
  }
}

// Once all of its pages are written, the next header leads to these samples.
pub spec fn leads_to(
  before: Image,
  saved: Header,
  pages: [NewPage],
  next: Header,
  samples: [Source?],
) -> Bool {
  every after: Image {
    if may_become(before, after, saved, pages) and has_pages(after, pages) {
      is_intact(after, next)
        and sound.of_root(after, next.root) == samples
        and header.is_proper(next)
    }
  }
}

// Once all of its pages are written, the next header has the versions that this action leaves.
pub spec fn performs(
  before: Image,
  saved: Header,
  pages: [NewPage],
  next: Header,
  action: Action,
) -> Bool {
  next.history.keep == saved.history.keep and every after: Image {
    if may_become(before, after, saved, pages) and has_pages(after, pages) {
      versions_of(after, next).follows(versions_of(before, saved), action, saved.history.keep)
    }
  }
}
