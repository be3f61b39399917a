// What a page holds, and its bytes.
//
// A page is 512 little-endian 64-bit words: its kind, its number of rows, and then up to 170 rows
// of three words. It has no checksum of its own. That's in the link that leads to it, so a page
// that holds an old version, or another page's bytes, is noticed as well.
must only panic explicitly

import crc
import ./clips { Clip, Length }

pub const page_size = 4096
pub const max_rows = 170

// Every branch has two children or more, so a taller tree would have too many samples to number.
pub type Height = Int where 0 <= it <= 62

// The limit is the largest offset that a file can have.
pub type PageNumber = Int where 0 <= it < 1 << 50

pub data Link { page: PageNumber, checksum: u32 }

// A branch's record of one child, with the number of samples beneath it.
pub data Child { link: Link, samples: Length }

// Space that the timeline no longer uses.
pub type Free =
  | single(PageNumber)  // one page, whose contents don't matter
  | bundle(Link)        // a branch or a free list, along with all the pages that it leads to

pub type Page =
  | leaf(clips: List<Clip>)
  | branch(height: Height, children: List<Child>)
  | free_list(entries: List<Free>)

// A node's kind is its height, which is 0 for a leaf.
const free_list_kind = -1
const single_tag = 0
const bundle_tag = 1

pub fn checksum(bytes: [u8]) -> u32 { crc.crc32c(0, bytes) }

pub fn Link.from_numbers(page: Int, checksum: Int) -> Link? {
  Link { page: try PageNumber.of(page), checksum: try u32.of(checksum) }
}

// Returns a page that begins with these words, and has zeros after them.
pub fn pack(words: [Int]) -> List<u8> {
  if words.size > page_size / 8 { panic("the words don't fit in a page") }
  var bytes = List.filled(page_size, u8(0))
  for index, word in words { bytes.store_le64(index * 8, u64.wrap(word)) }
  bytes
}

pub fn unpack(bytes: [u8]) -> List<Int> {
  List.filled_by(bytes.size / 8, index => Int.wrap(bytes.load_le64(index * 8)))
}

fn pack_rows<T>(kind: Int, rows: [T], to_words: fn(T) -> [Int; 3]) -> List<u8> {
  var words: List<Int> = [kind, rows.size]
  for row in rows { words.extend(to_words(row)) }
  pack(words)
}

fn unpack_rows<T>(words: [Int], from_words: fn(Int, Int, Int) -> T?) -> List<T>? {
  count = try words.get(1)
  if not (1 <= count <= max_rows) or words.size < 2 + 3 * count { return none }

  var rows = List<T>()
  for row in 0..count {
    at = 2 + 3 * row
    rows.push(try from_words(words[at], words[at + 1], words[at + 2]))
  }

  rows
}

pub fn encode(page: Page) -> List<u8> {
  match page {
    :leaf(leaf) => pack_rows(0, leaf, clip => [clip.recording, clip.start, clip.length])
    :branch(height, children) =>
      pack_rows(height, children, child => [child.link.page, child.link.checksum, child.samples])
    :free_list(entries) => pack_rows(free_list_kind, entries, entry => match entry {
      :single(number) => [number, 0, single_tag]
      :bundle(link) => [link.page, link.checksum, bundle_tag]
    })
  }
}

// Returns none if the bytes aren't a page with at least one row.
pub fn decode(bytes: [u8]) -> Page? {
  words = unpack(bytes)
  match try words.first() {
    page.free_list_kind => :free_list(try unpack_rows(words, decode_free))
    0 => :leaf(try unpack_rows(words, Clip.from_numbers))
    height => :branch(try Height.of(height), try unpack_rows(words, decode_child))
  }
}

fn decode_child(page: Int, checksum: Int, samples: Int) -> Child? {
  Child { link: try Link.from_numbers(page, checksum), samples: try Length.of(samples) }
}

fn decode_free(number: Int, checksum: Int, tag: Int) -> Free? {
  link = try Link.from_numbers(number, checksum)
  match tag {
    page.single_tag => :single(link.page)
    page.bundle_tag => :bundle(link)
    else => none
  }
}
