// The two files on disk, which other clerks may be changing too.
import io
import ./sheets { Change, Workbook }

// The screen is frozen while it waits for another clerk's save.
const longest_wait = 10s

// A file can't be used, and `message` tells the clerk why.
pub data FileProblem { message: Text }

type Paths { stopes: Path, loads: Path }

pub type Records {
  paths: Paths,
  // What the files last held. It's frozen because the screen's state is copied for every key.
  pub readonly book: Frozen<Workbook>,
}

pub fn Records.open(stopes: Path, loads: Path) -> Records {
  paths = Paths { stopes, loads }
  Records { paths, book: paths.parse(read_text(stopes), read_text(loads)) }
}

// Makes the change to the files as they are now, while other clerks wait, so the rules are never
// judged on old records. `book` shows the change only once it's safely on disk.
pub fn Records.save(edit self, change: Change) {
  claim if succeeds { io.update returned _ }

  paths = @paths
  var changed = @book
  io.update(paths.loads, wait: longest_wait, contents => {
    loads_text = (contents else fail io.error(paths.loads, :missing)).utf8()
      else fail io.error(paths.loads, :not_utf8)
    @catch_up(read_text(paths.stopes), loads_text)
    changed = @book
    changed.edit_value(book => book.apply(change))
    copy changed.loads_text.bytes
  }) catch io.Error(e) {
    fail FileProblem { message: "{e.unquoted()}" }
  }

  @book = changed
}

fn Records.catch_up(edit self, stopes_text: Str, loads_text: Str) {
  if stopes_text == @book.stopes_text and loads_text == @book.loads_text { return }
  @book = @paths.parse(stopes_text, loads_text)
}

fn read_text(path: Path) -> Text {
  io.read_text(path) catch e { fail FileProblem { message: "{e.unquoted()}" } }
}

fn Paths.parse(self, stopes_text: Str, loads_text: Str) -> Frozen<Workbook> {
  Frozen.of(Workbook.read(stopes_text, loads_text)) catch e {
    path = match e.file {
      :stopes => @stopes
      :loads => @loads
    }

    fail FileProblem { message: "{path.display()}, line {e.line}: {e.problem}" }
  }
}
