// Keeps track of the pages that neither the timeline nor any kept step needs. A step's lists have
// the same kind of entries, but its pages only come here when it's dropped.
//
// Free space is a stack, whose entries are single pages and bundles. A bundle is a branch that was
// cut, some steps that were dropped, or a page of a list. It's only opened when its turn comes to
// be reused, so freeing a subtree or a history takes one entry and no reads, however large it is.
import ./header { Header }
import ./image { was_read }
import ./page { Entry, Height, Link, PageNumber, Step }
import ./store { Damage, Store }
import ./usage { Census, free_entries, is_kept, once_if }

pub type FreeSpace {
  // What was already free under the saved header, so this commit may write over it.
  reusable: List<Entry>,
  // What this commit frees. A crash would bring back the saved header, which still needs these.
  pub readonly released: List<Entry> = [],
  pub readonly page_count: PageNumber,
}
  // A free page is only reached by opening a bundle, which releases that bundle's own page.
  claim @released.size > 0 or every entry in @reusable { entry is :bundle(_) }

pub spec fn FreeSpace.listed(self) -> List<Entry> { @reusable + @released }

// Whether nothing has been allocated since this header was read.
pub spec fn FreeSpace.is_unused(self, saved: Header) -> Bool {
  @reusable == free_entries(saved.free_list) and @page_count == saved.page_count
}

// How many times a page is free. Every page past the end of the file is.
pub spec fn FreeSpace.holds(self, census: Census) -> Int {
  census.of_entries(@reusable)
    + census.of_entries(@released)
    + once_if(census.number >= @page_count)
}

// How many times it could be handed out in this commit.
pub spec fn FreeSpace.offers(self, census: Census) -> Int {
  census.of_kind(:singles, @reusable) + once_if(census.number >= @page_count)
}

pub fn FreeSpace.new(saved: Header) -> FreeSpace {
  reusable: List<Entry> = if saved.free_list is some(link) { [:bundle(link)] } else { [] }
  FreeSpace { reusable, page_count: saved.page_count }
}

// The entry for a stored subtree, with all of its pages.
pub fn whole_subtree(height: Height, link: Link) -> Entry {
  if height == 0 { :single(link.page) } else { :bundle(link) }
}

// Returns what a bundle holds, apart from its own page.
pub fn open_bundle(edit file: Store, link: Link) -> List<Entry> {
  claim every census: Census {
    if succeeds and was_read(census.image) {
      is_kept(
        census.of_entry(:bundle(link)),
        census.of_page_number(link.page) + census.of_entries(result),
      ) and is_kept(census.of_kind(:singles, [:bundle(link)]), census.of_kind(:singles, result))
    }
  }

  contents = file.read(link)
  proof usage.bundle_opened(link, contents)
  match take contents {
    :list(entries) => entries
    :branch(height, children) => children.map(child => whole_subtree(height - 1, child.link))
    :stack(stack) =>
      held_by(stack.far) + stack.runs.map(run => Entry.bundle(run)) + held_by(stack.near)
    :leaf(_) => fail Damage.at_page(link.page, :misplaced)
  }
}

fn held_by(steps: [Step]) -> List<Entry> { steps.map(step => :bundle(step.held)) }

pub fn FreeSpace.release(edit self, entry: Entry) {
  claim @released.size > 0
  claim every census: Census {
    @holds(census) == (old self).holds(census) + census.of_entry(entry)
  }

  @released.push(entry)
}

// Takes back all that has been released, before any page is allocated.
pub fn FreeSpace.withhold(edit self) -> List<Entry> {
  proved require every entry in @reusable { entry is :bundle(_) }

  replace(edit @released, [])
}

// Returns a page that this commit may write.
pub fn FreeSpace.allocate(edit self, edit file: Store) -> PageNumber {
  // The file only grows when there's nothing left to reuse.
  claim @page_count == old @page_count or @reusable.is_empty()

  // The page is one that was on offer, and no other is gained or lost.
  claim every census: Census {
    if succeeds and was_read(census.image) {
      is_kept((old self).holds(census), @holds(census) + census.of_page_number(result))
        and is_kept((old self).offers(census), @offers(census) + census.of_page_number(result))
    }
  }

  claim if succeeds and (old self).listed().size > 0 { @listed().size > 0 }

  while @reusable.pop() is some(entry) {
    invariant @released.size > 0 or every left in @reusable { left is :bundle(_) }
    invariant (old self).listed().size == 0 or @listed().size > 0
    invariant every census: Census {
      if was_read(census.image) {
        is_kept((old self).holds(census), @holds(census))
          and is_kept((old self).offers(census), @offers(census))
      }
    }

    proof {
      usage.joined(@reusable, [entry])
      usage.alone(entry)
    }

    match entry {
      :single(number) => {
        file.check_number(number)
        return number
      }
      :bundle(link) => {
        entries = open_bundle(edit file, link)
        proof usage.joined(@reusable, entries)

        // The saved header's free list leads through this page, so it can't be reused just yet.
        @release(:single(link.page))
        @reusable.append(entries)
      }
    }
  }

  @page_count += 1
  @page_count - 1
}

pub fn FreeSpace.entry_count(self) -> Int { @reusable.size + @released.size }

// The stack for the next commit, from the bottom up.
pub fn FreeSpace.entries(self) -> List<Entry> { @reusable + @released }
