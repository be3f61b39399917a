// The header, which says which pages make up the timeline. Replacing it is what commits an edit.
must only panic explicitly

import ./page { Child, Height, Link, PageNumber, Root, page_size }
import ./clips { Length, Samples }

// The file begins with two copies of the header, and the other pages follow.
pub const header_pages = 2

// The most rows that a node may have. With at least 4, half of that is still a real branch.
pub type Fanout = Int where 4 <= it <= page.max_rows

// The most steps that a file keeps.
pub type Keep = Int where 0 <= it <= 1000
pub const default_keep = 100

pub type StepCount = Keep where it >= 1

// A link to a stack of steps, with the number that it has.
pub data Steps { link: Link, count: StepCount }

pub data History { keep: Keep = default_keep, undo: Steps? = none, redo: Steps? = none }
  where step_count(undo) + step_count(redo) <= keep

pub fn step_count(steps: Steps?) -> Keep { steps?.count else 0 }

pub data Header {
  fanout: Fanout,
  edits: Size = 0,  // how many have been saved since the file was created
  page_count: PageNumber = header_pages,
  root: Root? = none,  // An empty timeline has no tree.
  free_list: Link? = none,
  history: History = History {},
  // The last two say nothing about the timeline. They're how one edit's recovery tells the next
  // which copy of the header is in doubt, as recovery.stet explains.
  mark: Bool = false,  // A header and its twin differ only in this.
  mends: Size = 0,     // how many times a copy of the header has been mended
} where page_count >= header_pages

const magic = 0x656e_696c_656d_6974  // "timeline"

// The first version had no history. Its program refuses this one, and so can't lose a step.
const first_version = 1
const version = 2

const history_at = 13  // in words
const checksum_at = page_size - 4

pub fn Header.samples(self) -> Samples { @root?.child.samples else 0 }

// Whether two headers differ only in what recovery keeps in them.
pub spec fn Header.is_like(self, other: Header) -> Bool {
  Header { ..self, mark: other.mark, mends: other.mends } == other
}

// Whether this header counts so many more edits than the saved one, and has the same fanout.
pub spec fn Header.adds_edits(self, saved: Header, count: Int) -> Bool {
  @edits == saved.edits + count and @fanout == saved.fanout
}

// A header that leads to the same timeline, but isn't equal to this one. Recovery writes it to the
// spare, since equal copies would tell the next edit that the spare is already durable.
pub fn Header.twin(self) -> Header {
  claim result != self and Header { ..result, mark: @mark } == self

  Header { ..self, mark: not @mark }
}

// Another such header, for a copy that's mended from this one.
pub fn Header.mended(self) -> Header {
  claim result.mends > @mends and result.is_like(self)

  Header { ..self, mends: Size.of(@mends + 1) else panic("no file is mended 2^56 times") }
}

// Whether this looks like a header that this version reads, even a damaged one.
pub fn is_recognized(bytes: [u8]) -> Bool {
  page.unpack(bytes) is [header.magic, header.first_version | header.version, ..]
}

// No link leads to page 0, which is a header itself.
pub spec fn is_proper(header: Header) -> Bool {
  header.root?.child.link.page != 0 and header.free_list?.page != 0
}

pub fn encode(header: Header) -> List<u8> {
  claim result.size == page_size
  claim if is_proper(header) { decode(result) == header }

  var words: List<Int> = [magic, version, header.fanout, header.edits, header.page_count]
  words.extend(link_words(header.root?.child.link))
  words.extend([header.root?.height else 0, header.samples()])
  words.extend(link_words(header.free_list))
  words.push(if header.mark { 1 } else { 0 })
  words.push(header.mends)
  words.push(header.history.keep)
  words.extend(steps_words(header.history.undo))
  words.extend(steps_words(header.history.redo))

  var bytes = page.pack(words)
  bytes.store_le32(checksum_at, page.checksum(bytes[..checksum_at]))
  bytes
}

// Page 0 is a header, so it can stand for no link.
fn link_words(link: Link?) -> [Int; 2] {
  if link is some(found) { [found.page, found.checksum] } else { [0, 0] }
}

fn steps_words(steps: Steps?) -> [Int; 3] {
  if steps is some(found) { [found.link.page, found.link.checksum, found.count] } else { [0, 0, 0] }
}

// Returns none if the bytes are torn or damaged.
pub fn decode(bytes: [u8]) -> Header? {
  if bytes.size != page_size or not is_recognized(bytes) { return none }
  if bytes.load_le32(checksum_at) != page.checksum(bytes[..checksum_at]) { return none }

  words = page.unpack(bytes)
  [_, format, fanout, edits, count, root, root_sum, height, samples, ..] = words else return none
  [free, free_sum, mark, mends, ..] = words[9..] else return none
  page_count = try PageNumber.of(count)
  if page_count < header_pages { return none }

  var header = Header { fanout: try Fanout.of(fanout), edits: try Size.of(edits), page_count }
  if root != 0 {
    child = Child { link: try Link.from_numbers(root, root_sum), samples: try Length.of(samples) }
    header.root = Root { height: try Height.of(height), child }
  }

  if free != 0 { header.free_list = try Link.from_numbers(free, free_sum) }
  header.mark = mark != 0
  header.mends = try Size.of(mends)
  if format != first_version { header.history = try decode_history(words[history_at..]) }
  header
}

fn decode_history(words: [Int]) -> History? {
  [keep, undo, undo_sum, undo_count, redo, redo_sum, redo_count, ..] = words else return none
  back = if undo_count == 0 { none } else { some(try decode_steps(undo, undo_sum, undo_count)) }
  ahead = if redo_count == 0 { none } else { some(try decode_steps(redo, redo_sum, redo_count)) }
  if step_count(back) + step_count(ahead) > keep { return none }
  History { keep: try Keep.of(keep), undo: back, redo: ahead }
}

fn decode_steps(number: Int, checksum: Int, count: Int) -> Steps? {
  Steps { link: try Link.from_numbers(number, checksum), count: try StepCount.of(count) }
}
