// The two files on disk, which other clerks may be changing too.
import io
import tasks
import ./changes { Change }
import ./workbook { Workbook, is_applied, is_done, is_read_from }
import ./writers { Writers }

// The screen is frozen while it waits for another clerk's save.
const longest_wait = 10s

// How long another program is given to close the loads file, and how often it's tried meanwhile.
const time_to_close = 1s
const retry_interval = 50ms

// Another program has the loads file open for writing.
data InUse {}

// A file can't be used, and `message` tells the clerk why.
pub data FileProblem { message: Text }

type Paths { stopes: Path, loads: Path }

pub type Records {
  paths: Paths,
  // What the files last held. It's frozen because the screen's state is copied for every key.
  pub readonly book: Frozen<Workbook>,
}

pub fn Records.open(stopes: Path, loads: Path) -> Records {
  claim if succeeds {
    is_read_from(result.book.value, result.book.stopes_text, result.book.loads_text)
  }

  // Those texts are what the two files held.
  claim if succeeds {
    (any io.read_text(path, _) returned text { path == stopes and text == result.book.stopes_text })
      and (any io.read_text(path, _) returned text {
        path == loads and text == result.book.loads_text
      })
  }

  paths = Paths { stopes, loads }
  Records { paths, book: paths.parse(read_text(stopes), read_text(loads)) }
}

// Makes the change to the files as they are now, while other clerks wait, so the rules are never
// judged on old records. `book` shows the change only once it's safely on disk.
pub fn Records.save(edit self, change: Change) {
  // It writes only by an update of the loads file, and tries none after one that succeeded. It
  // succeeds only if that did, and the book's text was then worked out for this change. That the
  // update is given that text is only tested.
  claim before io.update(path, _, _, _) {
    path == (old self).paths.loads and not io.update returned _
  }

  claim never uses files except [files.read, io.update]
  claim if succeeds {
    io.update returned _
      and last Records.next_contents(_, _, made, _, _) returned contents
      and made == change
      and contents == @book.loads_text.bytes
  }

  claim if succeeds {
    is_done(@book.ledger, change)
  } else {
    is_caught_up(old @book.value, @book.value)
  }

  if @try_to_save(change) { return }
  deadline = Clock.monotonic() + time_to_close
  while Clock.monotonic() < deadline and tasks.sleep(retry_interval) is :woke {
    if @try_to_save(change) { return }
  }

  fail FileProblem {
    message: "another program has {@paths.loads.display()} open for writing, and a save would "
      + "lose the loads that it adds. Try again once it has closed the file.",
  }
}

// Returns false, having saved nothing, if another program has the loads file open for writing.
fn Records.try_to_save(edit self, change: Change) -> Bool {
  path = @paths.loads
  var changed = @book
  {
    writers = Writers.of(path)
    io.update(
      path,
      wait: longest_wait,
      contents => @next_contents(contents, change, writers, edit changed),
    )
  } catch e {
    match e {
      InUse(_) => return false
      io.Error(error) => fail FileProblem { message: "{error.unquoted()}" }
      else => fail e
    }
  }

  @book = changed
  true
}

// Returns what the loads file should hold after the change, and sets `changed` to the book for
// that. It runs in this clerk's turn, so another clerk's save is never among the `writers`.
fn Records.next_contents(
  edit self,
  contents: [u8]?,
  change: Change,
  writers: Writers,
  edit changed: Frozen<Workbook>,
) -> List<u8> {
  claim is_caught_up(old @book.value, @book.value)

  // The change is judged on what both files hold now.
  claim if succeeds {
    contents == @book.loads_text.bytes
      and last io.read_text(path, _) returned text
      and path == @paths.stopes
      and text == @book.stopes_text
  }

  claim if succeeds {
    is_applied(@book.value, changed.value, change) and result == changed.loads_text.bytes
  }

  // Whatever a program went on writing to the old file would be lost.
  claim if succeeds {
    last FileInfo.has_writer_in returned answer and answer is :no | :unknown
  }

  if writers.are_any() { fail InUse {} }  // The last row may be half written.
  loads_text = (contents else fail io.error(@paths.loads, :missing)).utf8()
    else fail io.error(@paths.loads, :not_utf8)
  @catch_up(read_text(@paths.stopes), loads_text)
  changed = copy @book
  changed.edit_value(book => book.apply(change))

  // Large files take long enough for a program to have opened it meanwhile.
  if writers.are_any() { fail InUse {} }
  copy changed.loads_text.bytes
}

fn Records.catch_up(edit self, stopes_text: Str, loads_text: Str) {
  if stopes_text == @book.stopes_text and loads_text == @book.loads_text { return }
  @book = @paths.parse(stopes_text, loads_text)
}

// True if the book is as it was, or has just been read afresh.
spec fn is_caught_up(was: Workbook, now: Workbook) -> Bool {
  identical(now, was) or is_read_from(now, now.stopes_text, now.loads_text)
}

fn read_text(path: Path) -> Text {
  io.read_text(path) catch e { fail FileProblem { message: "{e.unquoted()}" } }
}

fn Paths.parse(self, stopes_text: Str, loads_text: Str) -> Frozen<Workbook> {
  Frozen.of(Workbook.read(stopes_text, loads_text)) catch e {
    path = match e.file {
      :stopes => @stopes
      :loads => @loads
    }

    fail FileProblem { message: "{path.display()}, line {e.line}: {e.problem}" }
  }
}
