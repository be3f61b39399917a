part of usage

proof fn tally_deeper(
  image: Image,
  number: Int,
  depth: Int,
  deeper: Int,
  kind: Kind,
  entry: Entry,
) {
  require depth <= deeper
  decreases max(depth, 0)
  claim is_kept(tally(image, number, depth, kind, entry), tally(image, number, deeper, kind, entry))

  if entry is :bundle(link)
      and depth > 0
      and page_at(image, link) is some(contents)
      and tally(image, number, depth, kind, entry) < too_many {
    entries = entries_on(contents)
    prove every inner in entries {
      tally(image, number, depth - 1, kind, inner) == tally(image, number, deeper - 1, kind, inner)
    } by {
      tally_deeper(image, number, depth - 1, deeper - 1, kind, inner)
    }
  }
}

// Looking deeper doesn't change a count that has already reached the bottom.
pub proof fn deeper_is_same(census: Census, depth: Int, entries: [Entry]) {
  require census.depth <= depth
  claim every kind: Kind {
    is_kept(census.of_kind(kind, entries), Census { ..census, depth }.of_kind(kind, entries))
  } by {
    prove every entry in entries {
      is_kept(
        tally(census.image, census.number, census.depth, kind, entry),
        tally(census.image, census.number, depth, kind, entry),
      )
    } by {
      tally_deeper(census.image, census.number, census.depth, depth, kind, entry)
    }
  }
}

// A bundle counts for its own page and for what it holds.
pub proof fn opened(census: Census, link: Link, contents: Page) {
  require page_at(census.image, link) == contents, contents is not :leaf(_)
  claim is_kept(
    census.of_entry(:bundle(link)),
    census.of_page_number(link.page) + census.of_entries(entries_on(contents)),
  )
  claim is_kept(
    census.of_kind(:singles, [:bundle(link)]),
    census.of_kind(:singles, entries_on(contents)),
  )

  if census.depth > 0 {
    deeper_is_same(Census { ..census, depth: census.depth - 1 }, census.depth, entries_on(contents))
  }
}

pub proof fn bundle_opened(link: Link, contents: Page) {
  spec entries = entries_on(contents)
  claim every census: Census {
    if page_at(census.image, link) == contents and contents is not :leaf(_) {
      is_kept(
        census.of_entry(:bundle(link)),
        census.of_page_number(link.page) + census.of_entries(entries),
      ) and is_kept(census.of_kind(:singles, [:bundle(link)]), census.of_kind(:singles, entries))
    }
  } by {
    if page_at(census.image, link) == contents and contents is not :leaf(_) {
      opened(census, link, contents)
    }
  }
}

pub proof fn joined(front: [Entry], back: [Entry]) {
  claim every census: Census {
    census.of_entries(front + back) == census.of_entries(front) + census.of_entries(back)
  }

  claim every census: Census {
    census.of_kind(:singles, front + back)
      == census.of_kind(:singles, front) + census.of_kind(:singles, back)
  }
}

pub proof fn alone(entry: Entry) {
  claim every census: Census { census.of_entries([entry]) == census.of_entry(entry) }
}

pub proof fn branch_opened(link: Link, height: Height, children: [Child], subtrees: [Subtree]) {
  require height > 0, subtrees.size == children.size
  require every i in 0..children.size { subtrees[i] == Subtree.stored(height - 1, children[i]) }
  claim every census: Census {
    if page_at(census.image, link) == :branch(height, children) {
      is_kept(
        census.of_entry(:bundle(link)),
        census.of_page_number(link.page) + census.of_children(subtrees),
      )
    }
  } by {
    bundle_opened(link, :branch(height, children))
  }
}

pub proof fn looking_deeper(entries: [Entry], levels: Int) {
  claim every census: Census {
    is_kept(census.of_entries(entries), census.deeper(levels).of_entries(entries))
  } by {
    deeper_is_same(census, census.deeper(levels).depth, entries)
  }
}

// A new page counts for itself and for what it holds, one level further down.
pub proof fn bundle_closed(link: Link, contents: Page, levels: Int) {
  claim every census: Census {
    if levels > 0 and page_at(census.image, link) == contents and contents is not :leaf(_) {
      census.deeper(levels).of_entry(:bundle(link))
        == census.of_page_number(link.page)
          + census.deeper(levels - 1).of_entries(entries_on(contents))
    }
  }
}

pub proof fn list_page_added(link: Link, below: [Entry], batch: [Entry], done: Int) {
  require done >= 0
  claim every census: Census {
    if page_at(census.image, link) is some(:list(entries)) and entries == below + batch {
      is_kept(
        census.of_page_number(link.page)
          + census.deeper(done).of_entries(below)
          + census.of_entries(batch),
        census.deeper(done + 1).of_entries([:bundle(link)]),
      )
    }
  } by {
    looking_deeper(batch, done)
  }
}

pub proof fn further(entries: [Entry], levels: Int, more: Int) {
  require levels <= more
  claim every census: Census {
    is_kept(census.deeper(levels).of_entries(entries), census.deeper(more).of_entries(entries))
  } by {
    deeper_is_same(census.deeper(levels), census.deeper(more).depth, entries)
  }
}

// A stack's new page counts for itself and for its steps, one level further down.
pub proof fn stack_closed(link: Link, stack: Stack, levels: Int) {
  require levels >= 0
  claim every census: Census {
    if page_at(census.image, link) == Page.stack(stack) {
      census.deeper(levels + 1).of_entries([:bundle(link)])
        == census.of_page_number(link.page) + census.deeper(levels).of_stack(stack)
    }
  }
}
