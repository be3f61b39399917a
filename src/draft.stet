// A commit that's being put together. Nothing reaches the file until it's complete.
import ./free_space { FreeSpace }
import ./header { Header, History }
import ./image { Image, has_pages, page_at, was_read }
import ./page { Entry, Link, Page, PageNumber, Root, max_rows }
import ./store { NewPage, Store }
import ./usage { Census, free_entries, is_kept }

pub type Draft {
  pub file: Store,
  pub readonly space: FreeSpace,
  pub readonly pages: List<NewPage> = [],
}
  claim every new in @pages { new.bytes.size == page.page_size }

pub data PagesTouched { read: Int, written: Int }

// How many times a page is free, or is one of the draft's new ones.
pub spec fn Draft.holds(self, census: Census) -> Int {
  claim result >= 0

  @space.holds(census) + census.of_new(@pages)
}

// How many times it may be written, or is going to be.
pub spec fn Draft.offers(self, census: Census) -> Int {
  @space.offers(census) + census.of_new(@pages)
}

// Whether adding pages to a draft took them from those on offer, and from nowhere else.
pub spec fn Draft.grew_from(self, earlier: Draft, census: Census) -> Bool {
  is_kept(earlier.holds(census), @holds(census))
    and is_kept(earlier.offers(census), @offers(census))
}

pub spec fn Draft.is_new(self) -> Bool { @pages.is_empty() and @space == FreeSpace(@file.header) }

pub fn Draft.new(take file: Store) -> Draft { Draft { space: FreeSpace(file.header), file } }

// Frees pages that the saved header needs, for later commits to use, unless they're withheld.
pub fn Draft.release(edit self, entry: Entry) { @space.release(entry) }

// Takes back all that has been freed, to keep it for a step. No page may have been added yet.
pub fn Draft.withhold(edit self) -> List<Entry> {
  proved require @space.is_unused(@file.header)

  @space.withhold()
}

// Gives a page a place in the file that the saved header doesn't need.
pub fn Draft.add(edit self, contents: Page) -> Link {
  proved require page.is_proper(contents)
  claim if succeeds { (old @pages).is_prefix_of(@pages) }
  claim every image: Image {
    if succeeds and has_pages(image, @pages) { page_at(image, result) == contents }
  }

  claim every census: Census {
    if succeeds {
      census.of_new(@pages) == census.of_new(old @pages) + census.of_page_number(result.page)
    }
  }

  claim every census: Census {
    if succeeds and was_read(census.image) { @grew_from(old self, census) }
  }

  @put(@space.allocate(edit @file), contents)
}

fn Draft.put(edit self, number: PageNumber, contents: Page) -> Link {
  proved require page.is_proper(contents)
  claim @pages.size == old @pages.size + 1 and (old @pages).is_prefix_of(@pages)
  claim every image: Image {
    if has_pages(image, @pages) { page_at(image, result) == contents }
  }

  claim result.page == number
  claim every census: Census {
    census.of_new(@pages) == census.of_new(old @pages) + census.of_page_number(number)
  }

  bytes = page.encode(contents)
  link = Link { page: number, checksum: page.checksum(bytes) }
  @pages.push(NewPage { number, bytes })
  link
}

// Adds the pages of the free list, and returns the top one.
fn Draft.add_free_list(edit self) -> Link? {
  claim if succeeds { (old @pages).is_prefix_of(@pages) }
  claim every census: Census {
    if succeeds and was_read(census.image) { @grew_from(old self, census) }
  }

  // The saved list accounts for every free entry and for each of its own pages, once.
  claim every census: Census {
    if succeeds and has_pages(census.image, @pages) {
      is_kept(
        census.of_entries(@space.listed()) + census.of_new(@pages) - census.of_new(old @pages),
        census.deeper(@pages.size - old @pages.size).of_entries(free_entries(result)),
      )
    }
  }

  if @space.entry_count() == 0 { return none }

  // Finding a page for the list changes the list, so they're all found before any is filled.
  var numbers = List<PageNumber>()
  while not can_list(numbers.size, @space.entry_count()) {
    invariant @space.listed().size > 0
    invariant every census: Census {
      if was_read(census.image) {
        is_kept((old self).holds(census), @holds(census) + census.of_numbers(numbers))
          and is_kept((old self).offers(census), @offers(census) + census.of_numbers(numbers))
      }
    }

    numbers.push(@space.allocate(edit @file))
  }

  @put_list(numbers, @space.entries())
}

// Adds two lists. Each has these entries, and the other list's own pages.
pub fn Draft.add_list_pair(edit self, first: [Entry], second: [Entry]) -> (Link, Link) {
  claim if succeeds { (old @pages).is_prefix_of(@pages) }
  claim every census: Census {
    if succeeds and was_read(census.image) { @grew_from(old self, census) }
  }

  claim every census: Census {
    if succeeds and has_pages(census.image, @pages) {
      lists = census.of_new(@pages) - census.of_new(old @pages)
      below = census.deeper(@pages.size)
      is_kept(census.of_entries(first) + lists, below.of_entries([:bundle(result.0)]))
        and is_kept(census.of_entries(second) + lists, below.of_entries([:bundle(result.1)]))
    }
  }

  var first_pages = List<PageNumber>(), second_pages = List<PageNumber>()
  loop {
    invariant every census: Census {
      taken = census.of_numbers(first_pages) + census.of_numbers(second_pages)
      if was_read(census.image) {
        is_kept((old self).holds(census), @holds(census) + taken)
          and is_kept((old self).offers(census), @offers(census) + taken)
      }
    }

    if not can_list(first_pages.size, first.size + second_pages.size) {
      first_pages.push(@space.allocate(edit @file))
    } else if not can_list(second_pages.size, second.size + first_pages.size) {
      second_pages.push(@space.allocate(edit @file))
    } else {
      break
    }
  }

  first_top = @put_list(first_pages, with_singles(first, second_pages))
  second_top = @put_list(second_pages, with_singles(second, first_pages))
  proof usage.further([:bundle(first_top)], first_pages.size, @pages.size)
  proof usage.further([:bundle(second_top)], second_pages.size, @pages.size)
  (first_top, second_top)
}

fn with_singles(entries: [Entry], numbers: [PageNumber]) -> List<Entry> {
  claim result.size == entries.size + numbers.size
  claim every census: Census {
    census.of_entries(result) == census.of_entries(entries) + census.of_numbers(numbers)
  }

  entries + numbers.map(number => Entry.single(number))
}

// The entries that would free the pages which have been added so far.
pub fn Draft.added(self) -> List<Entry> {
  claim every census: Census { census.of_entries(result) == census.of_new(@pages) }

  @pages.map(new => :single(new.number))
}

fn can_list(pages: Size, entries: Int) -> Bool {
  pages > 0 and entries <= pages * (max_rows - 1) + 1
}

// Puts a list on these pages, and returns the top one. Each of the others is the first entry of the
// page above it.
fn Draft.put_list(edit self, numbers: [PageNumber], entries: [Entry]) -> Link {
  proved require entries.size > 0 and can_list(numbers.size, entries.size)
  claim @pages.size == old @pages.size + numbers.size and (old @pages).is_prefix_of(@pages)
  claim every census: Census {
    census.of_new(@pages) == census.of_new(old @pages) + census.of_numbers(numbers)
  }

  claim every census: Census {
    if has_pages(census.image, @pages) {
      is_kept(
        census.of_entries(entries) + census.of_numbers(numbers),
        census.deeper(numbers.size).of_entries([:bundle(result)]),
      )
    }
  }

  var top: Link? = none, saved: Size = 0
  for done, number in numbers {
    invariant (top is none) == (done == 0)
    invariant saved == if done == 0 { 0 } else { min(entries.size, done * (max_rows - 1) + 1) }
    invariant @pages.size == old @pages.size + done and (old @pages).is_prefix_of(@pages)
    invariant every census: Census {
      census.of_new(@pages) == census.of_new(old @pages) + census.of_numbers(numbers[..done])
    }

    invariant every census: Census {
      if has_pages(census.image, @pages) {
        is_kept(
          census.of_entries(entries[..saved]) + census.of_numbers(numbers[..done]),
          census.deeper(done).of_entries(free_entries(top)),
        )
      }
    }

    below: List<Entry> = if top is some(lower) { [:bundle(lower)] } else { [] }
    batch = entries[saved..].first_items(max_rows - below.size)
    link = @put(number, :list(below + batch))
    proof usage.list_page_added(link, free_entries(top), batch, done)
    proof usage.joined(entries[..saved], batch)
    prove entries[..saved + batch.size] == entries[..saved] + batch
    top = link
    saved += batch.size
  }

  top else panic("a list has a page")
}

// Completes the draft with its free list, and returns the header that would commit it. `edits` is
// the number of edits that the file has had, with these.
pub fn Draft.seal(edit self, root: Root?, history: History, edits: Size) -> Header {
  claim every census: Census {
    if succeeds and was_read(census.image) { @grew_from(old self, census) }
  }

  free_list = @add_free_list()
  Header { ..@file.header, edits, root, history, free_list, page_count: @space.page_count }
}

pub fn Draft.commit(take self, next: Header) -> PagesTouched {
  read = @file.pages_read
  PagesTouched { read, written: @file.commit(@pages, next) }
}
