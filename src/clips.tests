fn clip(recording: Recording, start: Samples, length: Length) -> Clip {
  Clip { recording, start, length }
}

fn two_clips() -> List<Clip> { [clip(1, 100, 10), clip(2, 0, 5)] }

test "a position at a boundary belongs to the later clip" {
  expect source_at(two_clips(), 0) == Source { recording: 1, sample: 100 }
  expect source_at(two_clips(), 9) == Source { recording: 1, sample: 109 }
  expect source_at(two_clips(), 10) == Source { recording: 2, sample: 0 }
  expect source_at(two_clips(), 14) == Source { recording: 2, sample: 4 }
}

test "an insert inside a clip splits it, and one at a boundary doesn't" {
  var clips = two_clips()
  insert(edit clips, 10, clip(3, 0, 1))
  insert(edit clips, 4, clip(4, 0, 1))
  expect clips == [clip(1, 100, 4), clip(4, 0, 1), clip(1, 104, 6), clip(3, 0, 1), clip(2, 0, 5)]
}

test "a cut splits, trims or removes clips" {
  var clips = two_clips()
  cut(edit clips, 2, 4)
  expect clips == [clip(1, 100, 2), clip(1, 104, 6), clip(2, 0, 5)]
  cut(edit clips, 1, 9)
  expect clips == [clip(1, 100, 1), clip(2, 1, 4)]
  cut(edit clips, 0, 5)
  expect clips.is_empty()
}

test "splitting off the end of a list only splits a clip that the position is inside" {
  var clips = two_clips()
  expect split_off(edit clips, 10) == [clip(2, 0, 5)]
  expect split_off(edit clips, 4) == [clip(1, 104, 6)]
  expect clips == [clip(1, 100, 4)]
}

test "a clip has at least one sample, and each has a number" {
  expect Clip.from_numbers(0, max_samples - 1, 1) is not none
  expect Clip.from_numbers(0, max_samples, 1) is none
  expect Clip.from_numbers(0, 0, 0) is none
  expect Clip.from_numbers(0, -1, 1) is none
  expect Clip.from_numbers(-1, 0, 1) is none
}
