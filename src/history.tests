import random
import system { FakeDisk }
import ./checker
import ./page { page_size }
import ./store
import ./testing/file_bytes { after_headers, headers_in }
import ./testing/requests { Request, attempt, perform }
import ./testing/version_model { VersionModel }

with Fs, Disk, FileInfo, FileControl = FakeDisk.new()

test "random commands agree with a list of every version's clips" (seed: u64) {
  set_time_limit(120s)
  var rng = random.new(seed)
  var expected = VersionModel { keep: [0, 1, 3, 30, 100][rng.below(5)] }
  store.create("t", 4, expected.keep)
  for _ in 0..40 {
    (headers, before) = (headers_in(Fs.files["t"]), copy expected)
    request = expected.random_request(edit rng)
    if not expected.perform(request) {
      expect perform("t", request) fails NoStep { .. }
      continue
    }

    expect perform("t", request).edits == expected.edits
    expect expected.is_in("t")
    report = checker.check("t")
    expect 2 + report.tree_pages + report.free_pages + report.history_pages
      == Fs.files["t"].size / page_size

    // A crash just before the new header would have left every step whole, even a dropped one.
    Fs.files["crashed"] = headers + after_headers(Fs.files["t"])
    expect before.is_in("crashed")
    expect checker.check("crashed") succeeds
  }

  expected.expect_every_version("t")
}

test "a long history is gone through both ways, after any number of its steps were dropped" {
  var rng = random.new(1), expected = VersionModel { keep: each(25, 26, 60) }
  store.create("t", 4, expected.keep)
  for _ in 0..expected.keep + each(0, 1, 24, 25, 26) {
    request = Request.apply([expected.random_edit(edit rng)])
    _ = perform("t", request)
    _ = expected.perform(request)
  }

  expected.expect_every_version("t")
  expect checker.check("t") succeeds
}

test "every kept step survives any mix of failing commands and power cuts" (seed: u64) {
  set_time_limit(120s)
  var rng = random.new(seed), expected = VersionModel { keep: 3 }
  Fs.garbles_torn_writes = true
  store.create("t", 4, expected.keep)
  for _ in 0..30 {
    request = expected.random_request(edit rng)
    var changed = copy expected
    if not changed.perform(request) { continue }

    after = rng.below(30)
    if rng.below(2) == 0 { Fs.failing_changes = [after] } else { Disk.power_loss_after = after }
    answer = attempt("t", request)
    Fs.failing_changes = []
    Disk.restart(rng.below(100))
    if answer is :acknowledged(_) or (answer is :in_doubt and changed.is_in("t")) {
      expected = changed
    }

    expect expected.is_in("t")
    expect checker.check("t") succeeds
    Fs.files["copy"] = Fs.files["t"]
    expected.expect_every_version("copy")
  }
}
