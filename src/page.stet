// What a page holds, and its bytes.
//
// A page is 512 little-endian 64-bit words: its kind, its number of rows, and then up to 170 rows
// of three words. It has no checksum of its own. That's in the link that leads to it, so a page
// that holds an old version, or another page's bytes, is noticed as well.
must only panic explicitly

import crc
import ./clips { Clip, Length }

pub const page_size = 4096
pub const max_rows = 170

// Every branch has two children or more, so a taller tree would have too many samples to number.
pub type Height = Int where 0 <= it <= 62

// The limit is the largest offset that a file can have.
pub type PageNumber = Int where 0 <= it < 1 << 50

pub data Link { page: PageNumber, checksum: u32 }

// A branch's record of one child, with the number of samples beneath it.
pub data Child { link: Link, samples: Length }

// Space that the timeline no longer uses.
pub type Free =
  | single(PageNumber)  // one page, whose contents don't matter
  | bundle(Link)        // a branch or a free list, along with all the pages that it leads to

pub type Page =
  | leaf(clips: List<Clip>)
  | branch(height: Height, children: List<Child>)
  | free_list(entries: List<Free>)

// A node's kind is its height, which is 0 for a leaf.
const free_list_kind = -1
const single_tag = 0
const bundle_tag = 1

pub fn checksum(bytes: [u8]) -> u32 { crc.crc32c(0, bytes) }

pub fn Link.from_numbers(page: Int, checksum: Int) -> Link? {
  Link { page: try PageNumber.of(page), checksum: try u32.of(checksum) }
}

pub spec fn word_at(bytes: [u8], index: Int) -> Int {
  if 0 <= index < bytes.size / 8 { Int.wrap(bytes.load_le64(index * 8)) } else { 0 }
}

// Returns a page that begins with these words, and has zeros after them.
pub fn pack(words: [Int]) -> List<u8> {
  claim result.size == page_size and words.size <= page_size / 8
  claim every index in 0..words.size { word_at(result, index) == words[index] }

  if words.size > page_size / 8 { panic("the words don't fit in a page") }
  var bytes = List.filled(page_size, u8(0))
  for index, word in words { bytes.store_le64(index * 8, u64.wrap(word)) }
  bytes
}

pub fn unpack(bytes: [u8]) -> List<Int> {
  claim result.size == bytes.size / 8
  claim every index in 0..result.size { result[index] == word_at(bytes, index) }

  List.filled_by(bytes.size / 8, index => Int.wrap(bytes.load_le64(index * 8)))
}

fn pack_rows<T>(kind: Int, rows: [T], to_words: fn(T) -> [Int; 3]) -> List<u8> {
  claim result.size == page_size and rows.size <= max_rows
  claim word_at(result, 0) == kind and word_at(result, 1) == rows.size
  claim every i, row in rows {
    word_at(result, 2 + 3 * i) == to_words(row)[0]
      and word_at(result, 3 + 3 * i) == to_words(row)[1]
      and word_at(result, 4 + 3 * i) == to_words(row)[2]
  }

  var words: List<Int> = [kind, rows.size]
  for done, row in rows {
    invariant words.size == 2 + 3 * done and words[0] == kind and words[1] == rows.size
    invariant every i in 0..done {
      words[2 + 3 * i] == to_words(rows[i])[0]
        and words[3 + 3 * i] == to_words(rows[i])[1]
        and words[4 + 3 * i] == to_words(rows[i])[2]
    }

    words.extend(to_words(row))
  }

  pack(words)
}

fn unpack_rows<T>(words: [Int], from_words: fn(Int, Int, Int) -> T?) -> List<T>? {
  claim if words.size == page_size / 8 and 1 <= words[1] <= max_rows {
    if result is some(rows) {
      rows.size == words[1] and every i in 0..rows.size {
        identical(from_words(words[2 + 3 * i], words[3 + 3 * i], words[4 + 3 * i]), some(rows[i]))
      }
    } else {
      any i in 0..words[1] {
        from_words(words[2 + 3 * i], words[3 + 3 * i], words[4 + 3 * i]) is none
      }
    }
  }

  count = try words.get(1)
  if not (1 <= count <= max_rows) or words.size < 2 + 3 * count { return none }

  var rows = List<T>()
  for row in 0..count {
    at = 2 + 3 * row
    rows.push(try from_words(words[at], words[at + 1], words[at + 2]))
  }

  rows
}

// Whether this can be saved: it has a row, and a branch is above the leaves.
pub spec fn is_proper(contents: Page) -> Bool {
  match contents {
    :leaf(rows) => rows.size > 0
    :branch(height, children) => height > 0 and children.size > 0
    :free_list(entries) => entries.size > 0
  }
}

pub fn encode(page: Page) -> List<u8> {
  claim result.size == page_size
  claim if is_proper(page) { decode(result) == page }

  match page {
    :leaf(leaf) => pack_rows(0, leaf, clip => [clip.recording, clip.start, clip.length])
    :branch(height, children) =>
      pack_rows(height, children, child => [child.link.page, child.link.checksum, child.samples])
    :free_list(entries) => pack_rows(free_list_kind, entries, entry => match entry {
      :single(number) => [number, 0, single_tag]
      :bundle(link) => [link.page, link.checksum, bundle_tag]
    })
  }
}

// Returns none if the bytes aren't a page with at least one row.
pub fn decode(bytes: [u8]) -> Page? {
  words = unpack(bytes)
  match try words.first() {
    page.free_list_kind => :free_list(try unpack_rows(words, decode_free))
    0 => :leaf(try unpack_rows(words, Clip.from_numbers))
    height => :branch(try Height.of(height), try unpack_rows(words, decode_child))
  }
}

fn decode_child(page: Int, checksum: Int, samples: Int) -> Child? {
  Child { link: try Link.from_numbers(page, checksum), samples: try Length.of(samples) }
}

fn decode_free(number: Int, checksum: Int, tag: Int) -> Free? {
  link = try Link.from_numbers(number, checksum)
  match tag {
    page.single_tag => :single(link.page)
    page.bundle_tag => :bundle(link)
    else => none
  }
}
