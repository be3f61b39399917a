// A commit that's being put together. Nothing reaches the file until it's complete.
import ./header { Root }
import ./page { Link, Page, PageNumber }
import ./store { NewPage, Store }

pub type Draft { pub file: Store, page_count: PageNumber, pages: List<NewPage> = [] }

pub data PagesTouched { read: Int, written: Int }

pub fn Draft.new(take file: Store) -> Draft { Draft { page_count: file.header.page_count, file } }

// Gives a page a place in the file that the saved timeline doesn't use.
pub fn Draft.add(edit self, contents: Page) -> Link {
  number = @page_count
  @page_count += 1
  bytes = page.encode(contents)
  link = Link { page: number, checksum: page.checksum(bytes) }
  @pages.push(NewPage { number, bytes })
  link
}

// `edits` is the number of edits that the file has had, with these.
pub fn Draft.commit(take self, root: Root?, edits: Size) -> PagesTouched {
  next = header.Header { ..@file.header, edits, root, page_count: @page_count }
  read = @file.pages_read
  PagesTouched { read, written: @file.commit(@pages, next) }
}
