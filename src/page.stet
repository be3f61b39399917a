// What a page holds, and its bytes.
//
// A page is 512 little-endian 64-bit words: its kind, its number of rows, and then up to 170 rows
// of three words. A stack of steps has three numbers of rows, and rows of other sizes. A page has
// no checksum of its own. That's in the link that leads to it, so a page that holds an old version,
// or another page's bytes, is noticed as well.
must only panic explicitly

import crc
import ./clips { Clip, Length }

pub const page_size = 4096
pub const max_rows = 170

// Every branch has two children or more, so a taller tree would have too many samples to number.
pub const max_height = 62
pub type Height = Int where 0 <= it <= max_height

// The limit is the largest offset that a file can have.
pub type PageNumber = Int where 0 <= it < 1 << 50

pub data Link { page: PageNumber, checksum: u32 }

// A branch's record of one child, with the number of samples beneath it.
pub data Child { link: Link, samples: Length }

pub data Root { height: Height, child: Child }

// Some pages, as an entry in a list. They're only free if the list is part of free space. The pages
// in a step's lists are still in use.
pub type Entry =
  | single(PageNumber)  // one page, whose contents don't matter
  | bundle(Link)        // any page but a leaf, along with all the pages that it leads to

// A way from one version of the timeline to its neighbor, which has this root. Both links are to
// lists. `held` has the pages that only the neighbor's tree uses, and `other` has those that only
// this version's does. Each also has the pages of the other list itself, so freeing `held` frees
// all that the step needs, without reading any of it.
pub data Step { root: Root?, held: Link, other: Link }

// The most steps at either end of a stack. With the links for 1000 steps, they fit in a page.
pub const run_size = 25

// Steps, from the farthest to the nearest. Those at the two ends are on the stack's own page, and
// the rest are in runs. A run is a stack with `run_size` near steps, and nothing else.
pub data Stack { far: List<Step> = [], runs: List<Link> = [], near: List<Step> = [] }

pub fn Stack.count(self) -> Int { @far.size + run_size * @runs.size + @near.size }

pub type Page =
  | leaf(clips: List<Clip>)
  | branch(height: Height, children: List<Child>)
  | list(entries: List<Entry>)
  | stack(Stack)

// A node's kind is its height, which is 0 for a leaf.
const list_kind = -1
const stack_kind = -2
const steps_at = 4  // in words
const step_width = 8
const single_tag = 0
const bundle_tag = 1

pub fn checksum(bytes: [u8]) -> u32 { crc.crc32c(0, bytes) }

pub fn Link.from_numbers(page: Int, checksum: Int) -> Link? {
  Link { page: try PageNumber.of(page), checksum: try u32.of(checksum) }
}

pub spec fn word_at(bytes: [u8], index: Int) -> Int {
  if 0 <= index < bytes.size / 8 { Int.wrap(bytes.load_le64(index * 8)) } else { 0 }
}

// Returns a page that begins with these words, and has zeros after them.
pub fn pack(words: [Int]) -> List<u8> {
  claim result.size == page_size and words.size <= page_size / 8
  claim every index in 0..words.size { word_at(result, index) == words[index] }

  if words.size > page_size / 8 { panic("the words don't fit in a page") }
  var bytes = List.filled(page_size, u8(0))
  for index, word in words { bytes.store_le64(index * 8, u64.wrap(word)) }
  bytes
}

pub fn unpack(bytes: [u8]) -> List<Int> {
  claim result.size == bytes.size / 8
  claim every index in 0..result.size { result[index] == word_at(bytes, index) }

  List.filled_by(bytes.size / 8, index => Int.wrap(bytes.load_le64(index * 8)))
}

fn pack_rows<T>(kind: Int, rows: [T], to_words: fn(T) -> [Int; 3]) -> List<u8> {
  claim result.size == page_size and rows.size <= max_rows
  claim word_at(result, 0) == kind and word_at(result, 1) == rows.size
  claim every i, row in rows {
    word_at(result, 2 + 3 * i) == to_words(row)[0]
      and word_at(result, 3 + 3 * i) == to_words(row)[1]
      and word_at(result, 4 + 3 * i) == to_words(row)[2]
  }

  var words: List<Int> = [kind, rows.size]
  for done, row in rows {
    invariant words.size == 2 + 3 * done and words[0] == kind and words[1] == rows.size
    invariant every i in 0..done {
      words[2 + 3 * i] == to_words(rows[i])[0]
        and words[3 + 3 * i] == to_words(rows[i])[1]
        and words[4 + 3 * i] == to_words(rows[i])[2]
    }

    words.extend(to_words(row))
  }

  pack(words)
}

fn unpack_rows<T>(words: [Int], from_words: fn(Int, Int, Int) -> T?) -> List<T>? {
  claim if words.size == page_size / 8 and 1 <= words[1] <= max_rows {
    if result is some(rows) {
      rows.size == words[1] and every i in 0..rows.size {
        identical(from_words(words[2 + 3 * i], words[3 + 3 * i], words[4 + 3 * i]), some(rows[i]))
      }
    } else {
      any i in 0..words[1] {
        from_words(words[2 + 3 * i], words[3 + 3 * i], words[4 + 3 * i]) is none
      }
    }
  }

  count = try words.get(1)
  if not (1 <= count <= max_rows) or words.size < 2 + 3 * count { return none }

  var rows = List<T>()
  for row in 0..count {
    at = 2 + 3 * row
    rows.push(try from_words(words[at], words[at + 1], words[at + 2]))
  }

  rows
}

// Whether this can be saved: it has a row, and a branch is above the leaves.
pub spec fn is_proper(contents: Page) -> Bool {
  match contents {
    :leaf(rows) => rows.size > 0
    :branch(height, children) => height > 0 and children.size > 0
    :list(entries) => entries.size > 0
    :stack(_) => true
  }
}

pub fn encode(page: Page) -> List<u8> {
  claim result.size == page_size
  claim if is_proper(page) { decode(result) == page }

  match page {
    :leaf(leaf) => pack_rows(0, leaf, clip => [clip.recording, clip.start, clip.length])
    :branch(height, children) =>
      pack_rows(height, children, child => [child.link.page, child.link.checksum, child.samples])
    :list(entries) => pack_rows(list_kind, entries, entry => match entry {
      :single(number) => [number, 0, single_tag]
      :bundle(link) => [link.page, link.checksum, bundle_tag]
    })
    :stack(stack) => encode_stack(stack)
  }
}

fn encode_stack(stack: Stack) -> List<u8> {
  claim result.size == page_size and decode(result) == Page.stack(stack)

  steps = stack.far + stack.near
  var words: List<Int> = [stack_kind, stack.far.size, stack.near.size, stack.runs.size]
  for done, step in steps {
    invariant words.size == steps_at + step_width * done and has_counts(words, stack)
    invariant every i in 0..done { has_step(words, steps_at + step_width * i, steps[i]) }

    words.extend(step_words(step))
  }

  spec runs_at = words.size
  for done, link in stack.runs {
    invariant words.size == runs_at + 2 * done and has_counts(words, stack)
    invariant every i in 0..steps.size { has_step(words, steps_at + step_width * i, steps[i]) }
    invariant every i in 0..done { has_link(words, runs_at + 2 * i, stack.runs[i]) }

    words.extend([link.page, link.checksum])
  }

  bytes = pack(words)
  prove has_stack(unpack(bytes), stack)
  bytes
}

spec fn has_stack(words: [Int], stack: Stack) -> Bool {
  steps = stack.far + stack.near
  runs_at = steps_at + step_width * steps.size
  has_counts(words, stack)
    and runs_at + 2 * stack.runs.size <= words.size
    and (every i in 0..steps.size { has_step(words, steps_at + step_width * i, steps[i]) })
    and every i in 0..stack.runs.size { has_link(words, runs_at + 2 * i, stack.runs[i]) }
}

spec fn has_counts(words: [Int], stack: Stack) -> Bool {
  words.size >= steps_at
    and words[0] == stack_kind
    and words[1] == stack.far.size
    and words[2] == stack.near.size
    and words[3] == stack.runs.size
}

spec fn has_link(words: [Int], at: Int, link: Link) -> Bool {
  0 <= at <= words.size - 2 and words[at] == link.page and words[at + 1] == link.checksum
}

spec fn has_step(words: [Int], at: Int, step: Step) -> Bool {
  0 <= at <= words.size - step_width
    and has_link(words, at, step.held)
    and has_link(words, at + 2, step.other)
    and words[at + 6] == (step.root?.child.samples else 0)
    and if step.root is some(top) {
      has_link(words, at + 4, top.child.link) and words[at + 7] == top.height
    }
}

// An empty timeline is one with no samples.
fn step_words(step: Step) -> [Int; step_width] {
  Step { root, held, other } = step
  top = root else return [held.page, held.checksum, other.page, other.checksum, 0, 0, 0, 0]
  Child { link, samples } = top.child
  [
    held.page,
    held.checksum,
    other.page,
    other.checksum,
    link.page,
    link.checksum,
    samples,
    top.height,
  ]
}

// Returns none if the bytes aren't a proper page.
pub fn decode(bytes: [u8]) -> Page? {
  words = unpack(bytes)
  match try words.first() {
    page.list_kind => :list(try unpack_rows(words, decode_entry))
    page.stack_kind => :stack(try decode_stack(words))
    0 => :leaf(try unpack_rows(words, Clip.from_numbers))
    height => :branch(try Height.of(height), try unpack_rows(words, decode_child))
  }
}

fn decode_child(page: Int, checksum: Int, samples: Int) -> Child? {
  Child { link: try Link.from_numbers(page, checksum), samples: try Length.of(samples) }
}

fn decode_entry(number: Int, checksum: Int, tag: Int) -> Entry? {
  link = try Link.from_numbers(number, checksum)
  match tag {
    page.single_tag => :single(link.page)
    page.bundle_tag => :bundle(link)
    else => none
  }
}

fn decode_stack(words: [Int]) -> Stack? {
  claim every stack: Stack {
    if has_stack(words, stack) { result == stack }
  }

  [_, far, near, run_count, ..] = words else return none
  if not (0 <= far <= words.size and 0 <= near <= words.size and 0 <= run_count <= words.size) {
    return none
  }

  runs_at = steps_at + step_width * (far + near)
  if words.size < runs_at + 2 * run_count { return none }

  var steps = List<Step>(), runs = List<Link>()
  for row in 0..far + near {
    invariant every stack: Stack {
      if has_stack(words, stack) { steps == (stack.far + stack.near)[..row] }
    }

    steps.push(try decode_step(words, steps_at + step_width * row))
  }

  for row in 0..run_count {
    runs.push(try Link.from_numbers(words[runs_at + 2 * row], words[runs_at + 2 * row + 1]))
  }

  Stack { far: steps[..far], runs, near: steps[far..] }
}

fn decode_step(words: [Int], at: Size) -> Step? {
  require at + step_width <= words.size
  claim every step: Step {
    if has_step(words, at, step) { result == step }
  }

  held = try Link.from_numbers(words[at], words[at + 1])
  other = try Link.from_numbers(words[at + 2], words[at + 3])
  if words[at + 6] == 0 { return Step { root: none, held, other } }
  child = try decode_child(words[at + 4], words[at + 5], words[at + 6])
  Step { root: Root { height: try Height.of(words[at + 7]), child }, held, other }
}
