type Rows<T> = List<T> where 1 <= it.size <= max_rows
type BranchHeight = Height where it >= 1

fn reads_back(page: Page) -> Bool {
  bytes = encode(page)
  bytes.size == page_size and decode(bytes) == page
}

test "a leaf reads back" (rows: Rows<Clip>) { expect reads_back(:leaf(rows)) }

test "a branch reads back" (height: BranchHeight, rows: Rows<Child>) {
  expect reads_back(:branch(height, rows))
}

test "a list of entries reads back" (rows: Rows<Entry>) { expect reads_back(:list(rows)) }

type Run = List<Step> where it.size <= run_size
type Runs = List<Link> where it.size <= 1000 / run_size

test "a stack reads back" (far: Run, runs: Runs, near: Run) {
  expect reads_back(:stack(Stack { far, runs, near }))
}

test "the fullest stack fits in a page" (step: Step) {
  run = List.filled(run_size, step)
  expect reads_back(:stack(Stack {
    far: run,
    runs: List.filled(1000 / run_size, step.held),
    near: run,
  }))
}

test "a full page reads back" (clip: Clip) { expect reads_back(:leaf(List.filled(170, clip))) }

test "the layout stays as saved files have it" {
  expect page_size == 4096  // Other tests use the name, unless they pin the format too.
  link = Link { page: 7, checksum: 9 }
  expect encode(:leaf([Clip { recording: 1, start: 2, length: 3 }])) == pack([0, 1, 1, 2, 3])
  expect encode(:branch(2, [Child { link, samples: 5 }])) == pack([2, 1, 7, 9, 5])
  expect encode(:list([:single(4), :bundle(link)])) == pack([-1, 2, 4, 0, 0, 7, 9, 1])
  to_empty = Step {
    root: none,
    held: Link { page: 3, checksum: 4 },
    other: Link { page: 5, checksum: 6 },
  }

  step = Step { ..to_empty, root: Root { height: 2, child: Child { link, samples: 8 } } }
  expect encode(:stack(Stack { far: [to_empty], runs: [link], near: [step] }))
    == pack([-2, 1, 1, 1, 3, 4, 5, 6, 0, 0, 0, 0, 3, 4, 5, 6, 7, 9, 8, 2, 7, 9])
  expect pack([0x0102])[..3] == [2, 1, 0]
}

test "the checksum is CRC-32C, as saved files have it" {
  expect checksum("123456789") == 0xe306_9283
}

test "the checksum covers every byte of a page" {
  var bytes = pack([])
  before = checksum(bytes)
  for at in 0..page_size {
    bytes[at] ^= 1
    expect checksum(bytes) != before
    bytes[at] ^= 1
  }
}

test "words that mean nothing are refused" {
  expect decode([]) is none
  expect decode(pack([0, 0])) is none            // no rows
  expect decode(pack([-1, 171])) is none         // too many rows
  expect decode(pack([0, 1, 1, 2, 0])) is none   // a clip with no samples
  expect decode(pack([63, 1, 7, 9, 5])) is none  // too tall
  expect decode(pack([1, 1, -7, 9, 5])) is none  // no such page
  expect decode(pack([-1, 1, 7, 9, 2])) is none  // an unknown tag
  expect decode(pack([-2, 32, 32])) is none      // too many steps
  expect decode(pack([-2, -1, 2])) is none       // too few
}
