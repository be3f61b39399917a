// The `timeline` command, which README.md describes.
import cli
import io
import streams
import system
import ./checker
import ./clips { Clip, Length, Recording, Samples }
import ./draft { PagesTouched }
import ./header { Fanout, Keep }
import ./history
import ./page
import ./script { Script }
import ./store
import ./timeline { Edit }

// Nothing changes a timeline but a commit, and a commit only does so in ways that its claims cover.
claim never uses io.File.write_at except [store.Store.commit]
claim never uses io.File.resize except [store.Store.commit]

claim never uses files except [
  files.read,
  io.save_new,
  io.open_to_write,
  io.File.lock,
  io.File.write_at,
  io.File.resize,
  io.File.sync,
  io.sync_parent,
]

// Every commit is one that these have proved safe.
claim never uses store.Store.commit except [timeline.apply, timeline.take_step, timeline.forget]

// Commands take turns: a file is locked before it's read, and locked exclusively before it's
// written. Only closing it gives the lock up.
claim before io.File.read_exact(_, _, _) { io.File.lock returned _ }
claim before io.File.write_at(_, _, _) { io.File.lock(shared: false) returned _ }
claim never uses io.File.unlock

// A command reads one file, and never after it has written. So all of its reads are of one image,
// which the claims that mention `was_read` depend on.
claim before io.File.read_exact(_, _, _) {
  io.File.write_at never called
    and io.File.resize never called
    and store.read_header.calls.size <= 1
}

// Keeps an episode's clips in a file. Positions and lengths are in samples, counted from 0.
data Options {
  stats: Bool,  // say on standard error how many pages an edit or a lookup touched
  command: Command,
}

type Command =
  // make a file with an empty timeline
  | create(file: cli.File, Create)
  // insert LENGTH samples of a recording, from its sample START on
  | insert(file: cli.File, position: Samples, recording: Recording, start: Samples, length: Length)
  // remove LENGTH samples, and close the gap
  | cut(file: cli.File, position: Samples, length: Length)
  // put LENGTH samples just before the one that's now at TO, or last if TO is the timeline's length
  | move(file: cli.File, position: Samples, length: Length, to: Samples)
  // make the inserts, cuts and moves on standard input, one to a line, and save all or none.
  // After a first line of `begin`, none is saved unless the last line is `end`
  | apply(file: cli.File)
  // take back the latest insert, cut, move or apply that's in effect
  | undo(file: cli.File)
  // bring back the one that was most recently undone
  | redo(file: cli.File)
  // drop all that could be undone or redone
  | forget(file: cli.File)
  // print the recording and the sample that play at a position
  | at(file: cli.File, position: Samples)
  // print each clip's position, recording, start and length
  | list(file: cli.File)
  // print the timeline's length and its number of edits
  | info(file: cli.File)
  // print how many steps can be undone and redone, and the most that are kept
  | history(file: cli.File)
  // check every page and every total
  | check(file: cli.File)

data Create {
  fanout: Fanout = page.max_rows,    // the most entries in a page of the tree, from 4 to 170
  keep: Keep = header.default_keep,  // the most steps to keep for undo and redo, from 0 to 1000
}

Options is cli.Cli { command as "COMMAND" }
Create is cli.Cli { fanout as "--fanout N", keep as "--keep N" }

const refused = 1
const unusable = 2
const damaged = 3
const in_doubt = 4

data ClipOutOfRange {}
data RefusedLine { number: Int, reason: timeline.Refusal }

fn run(options: Options) {
  // No command acknowledges an edit until it's durable.
  claim before acknowledge(_, _) { store.Store.commit returned _ }

  match options.command {
    :create(file, settings) => store.create(file.path(), settings.fanout, settings.keep)
    :insert(file, position, recording, start, length) => {
      clip = Clip.from_numbers(recording, start, length) else fail ClipOutOfRange {}
      save_edits(file.path(), [:insert(position, clip)], options.stats)
    }
    :cut(file, position, length) => save_edits(file.path(), [:cut(position, length)], options.stats)
    :move(file, position, length, to) =>
      save_edits(file.path(), [:move(position, length, to)], options.stats)
    :apply(file) => apply_script(file.path(), options.stats)
    :undo(file) => acknowledge(timeline.take_step(file.path(), :undo), options.stats)
    :redo(file) => acknowledge(timeline.take_step(file.path(), :redo), options.stats)
    :forget(file) => acknowledge(timeline.forget(file.path()), options.stats)
    :at(file, position) => {
      (source, pages) = timeline.source_at(file.path(), position)
      Console.print("recording {source.recording} sample {source.sample}")
      if options.stats { print_stats(pages) }
    }
    :list(file) => print_clips(timeline.all_clips(file.path()))
    :info(file) => print_info(file.path())
    :history(file) => print_history(file.path())
    :check(file) => print_report(checker.check(file.path()))
  }
}

fn save_edits(path: Path, changes: [Edit], shows_stats: Bool) {
  // These edits print nothing at all on standard output until they're durable.
  claim before Console.print(_) { store.Store.commit returned _ }

  acknowledge(timeline.apply(path, changes), shows_stats)
}

fn acknowledge(saved: timeline.Saved, shows_stats: Bool) {
  print_counts(saved.samples, saved.edits)
  if shows_stats { print_stats(saved.pages) }
}

fn apply_script(path: Path, shows_stats: Bool) {
  // Nothing is saved, or refused as out of range, until the input is known to be complete.
  claim before timeline.apply(_, _) { Script.check_complete returned _ }

  // All of the input is read before the file is locked, so a slow writer holds nobody up.
  input = read_script()
  if input.edits.is_empty() { return print_info(path) }
  save_edits(path, input.edits, shows_stats) catch timeline.Refused(e) {
    fail RefusedLine { number: input.line_of_edit(e.index), reason: e.reason }
  }
}

fn read_script() -> Script {
  var input = Script(), lines = streams.LineReader.new(system.no_limit)
  while lines.next(() => io.read_stdin_chunk()) { input.add_line(lines.line_with_ending()) }
  input.check_complete()
  input
}

fn print_info(path: Path) {
  summary = timeline.summary(path)
  print_counts(summary.samples, summary.edits)
}

fn print_counts(samples: Samples, edits: Size) { Console.print("samples {samples} edits {edits}") }

fn print_history(path: Path) {
  claim never uses io.File.write_at

  summary = timeline.summary(path)
  Console.print("undo {summary.undo_steps} redo {summary.redo_steps} keep {summary.keep}")
}

fn print_stats(pages: PagesTouched) { Log.line("pages read {pages.read} written {pages.written}") }

fn print_clips(found: [Clip]) {
  var position = 0
  for clip in found {
    Console.print("{position} {clip.recording} {clip.start} {clip.length}")
    position += clip.length
  }
}

fn print_report(report: checker.Report) {
  tree = "samples {report.samples} clips {report.clips} levels {report.levels}"
  pages = "pages {report.tree_pages} free {report.free_pages} history {report.history_pages}"
  Console.print("ok {tree} {pages}")
}

fn main() -> u8 {
  options = cli.read<Options>("timeline") catch e { return cli.report(e) }
  run(options) catch failure {
    return match failure {
      timeline.Refusal(reason) => io.report(refused, "timeline: {reason}")
      timeline.Refused(e) => io.report(refused, "timeline: {e.reason}")
      RefusedLine(e) => io.report(refused, "timeline: line {e.number}: {e.reason}")
      history.NoStep(e) => io.report(refused, "timeline: nothing to {e.direction.name}")
      script.BadLine(e) => io.report(unusable, "timeline: {e}")
      streams.LineTooLong(e) => io.report(unusable, "timeline: {e}")
      ClipOutOfRange(_) =>
        io.report(unusable, "timeline: START + LENGTH can't be over {clips.max_samples}")
      io.Error(e) => io.report(unusable, "timeline: {e}")
      store.Damage(damage) => io.report(damaged, "timeline: {damage}")
      store.InDoubt(e) =>
        io.report(in_doubt, "timeline: the edit may or may not have been saved: {e.cause}")
    }
  }

  0
}
