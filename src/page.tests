type Rows<T> = List<T> where 1 <= it.size <= max_rows
type BranchHeight = Height where it >= 1

fn reads_back(page: Page) -> Bool {
  bytes = encode(page)
  bytes.size == 4096 and decode(bytes) == page
}

test "a leaf reads back" (rows: Rows<Clip>) { expect reads_back(:leaf(rows)) }

test "a branch reads back" (height: BranchHeight, rows: Rows<Child>) {
  expect reads_back(:branch(height, rows))
}

test "a free list reads back" (rows: Rows<Free>) { expect reads_back(:free_list(rows)) }

test "a full page reads back" (clip: Clip) { expect reads_back(:leaf(List.filled(170, clip))) }

test "the layout stays as saved files have it" {
  link = Link { page: 7, checksum: 9 }
  expect encode(:leaf([Clip { recording: 1, start: 2, length: 3 }])) == pack([0, 1, 1, 2, 3])
  expect encode(:branch(2, [Child { link, samples: 5 }])) == pack([2, 1, 7, 9, 5])
  expect encode(:free_list([:single(4), :bundle(link)])) == pack([-1, 2, 4, 0, 0, 7, 9, 1])
  expect pack([0x0102])[..3] == [2, 1, 0]
}

test "the checksum is CRC-32C, as saved files have it" {
  expect checksum("123456789") == 0xe306_9283
}

test "the checksum covers every byte of a page" {
  var bytes = pack([])
  before = checksum(bytes)
  for at in 0..page_size {
    bytes[at] ^= 1
    expect checksum(bytes) != before
    bytes[at] ^= 1
  }
}

test "words that mean nothing are refused" {
  expect decode([]) is none
  expect decode(pack([0, 0])) is none            // no rows
  expect decode(pack([-1, 171])) is none         // too many rows
  expect decode(pack([0, 1, 1, 2, 0])) is none   // a clip with no samples
  expect decode(pack([63, 1, 7, 9, 5])) is none  // too tall
  expect decode(pack([1, 1, -7, 9, 5])) is none  // no such page
  expect decode(pack([-1, 1, 7, 9, 2])) is none  // an unknown tag
}
