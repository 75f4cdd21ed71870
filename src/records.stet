// The two files on disk, which other clerks may be changing too.
import io
import ./sheets { Change, Workbook, is_applied, is_done, is_read_from }

// The screen is frozen while it waits for another clerk's save.
const longest_wait = 10s

// A file can't be used, and `message` tells the clerk why.
pub data FileProblem { message: Text }

type Paths { stopes: Path, loads: Path }

pub type Records {
  paths: Paths,
  // What the files last held. It's frozen because the screen's state is copied for every key.
  pub readonly book: Frozen<Workbook>,
}

pub fn Records.open(stopes: Path, loads: Path) -> Records {
  claim if succeeds {
    is_read_from(result.book.value, result.book.stopes_text, result.book.loads_text)
  }

  // Those texts are what the two files held.
  claim if succeeds {
    (any io.read_text(path, _) returned text { path == stopes and text == result.book.stopes_text })
      and (any io.read_text(path, _) returned text {
        path == loads and text == result.book.loads_text
      })
  }

  paths = Paths { stopes, loads }
  Records { paths, book: paths.parse(read_text(stopes), read_text(loads)) }
}

// Makes the change to the files as they are now, while other clerks wait, so the rules are never
// judged on old records. `book` shows the change only once it's safely on disk.
pub fn Records.save(edit self, change: Change) {
  // Its only write is one update of the loads file. It succeeds only if that did, and the book's
  // text was then worked out for this change. That the update is given that text is only tested.
  claim before io.update(path, _, _, _) { path == (old self).paths.loads }
  claim io.update.calls.size <= 1
  claim never uses files except [files.read, io.update]
  claim if succeeds {
    io.update returned _
      and last Records.next_contents(_, _, made, _) returned contents
      and made == change
      and contents == @book.loads_text.bytes
  }

  claim if succeeds {
    is_done(@book.ledger, change)
  } else {
    is_caught_up(old @book.value, @book.value)
  }

  path = @paths.loads
  var changed = @book
  io.update(
    path,
    wait: longest_wait,
    contents => @next_contents(contents, change, edit changed),
  ) catch io.Error(e) {
    fail FileProblem { message: "{e.unquoted()}" }
  }

  @book = changed
}

// Returns what the loads file should hold after the change, and sets `changed` to the book for
// that.
fn Records.next_contents(
  edit self,
  contents: [u8]?,
  change: Change,
  edit changed: Frozen<Workbook>,
) -> List<u8> {
  claim is_caught_up(old @book.value, @book.value)

  // The change is judged on what both files hold now.
  claim if succeeds {
    contents == @book.loads_text.bytes
      and last io.read_text(path, _) returned text
      and path == @paths.stopes
      and text == @book.stopes_text
  }

  claim if succeeds {
    is_applied(@book.value, changed.value, change) and result == changed.loads_text.bytes
  }

  // Whatever a program went on writing to the old file would be lost.
  claim if succeeds {
    last io.is_open_for_writing(_) returned is_open and is_open != true
  }

  loads_text = (contents else fail io.error(@paths.loads, :missing)).utf8()
    else fail io.error(@paths.loads, :not_utf8)
  @catch_up(read_text(@paths.stopes), loads_text)
  changed = copy @book
  changed.edit_value(book => book.apply(change))
  copy changed.loads_text.bytes
}

fn Records.catch_up(edit self, stopes_text: Str, loads_text: Str) {
  if stopes_text == @book.stopes_text and loads_text == @book.loads_text { return }
  @book = @paths.parse(stopes_text, loads_text)
}

// True if the book is as it was, or has just been read afresh.
spec fn is_caught_up(was: Workbook, now: Workbook) -> Bool {
  identical(now, was) or is_read_from(now, now.stopes_text, now.loads_text)
}

fn read_text(path: Path) -> Text {
  io.read_text(path) catch e { fail FileProblem { message: "{e.unquoted()}" } }
}

fn Paths.parse(self, stopes_text: Str, loads_text: Str) -> Frozen<Workbook> {
  Frozen.of(Workbook.read(stopes_text, loads_text)) catch e {
    path = match e.file {
      :stopes => @stopes
      :loads => @loads
    }

    fail FileProblem { message: "{path.display()}, line {e.line}: {e.problem}" }
  }
}
