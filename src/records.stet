// The two files on disk.
import io
import ./sheets { Workbook }

// A file can't be used, and `message` tells the clerk why.
pub data FileProblem { message: Text }

type Paths { stopes: Path, loads: Path }

pub type Records {
  paths: Paths,
  // What the files last held. It's frozen because the screen's state is copied for every key.
  pub readonly book: Frozen<Workbook>,
}

pub fn Records.open(stopes: Path, loads: Path) -> Records {
  paths = Paths { stopes, loads }
  Records { paths, book: paths.parse(read_text(stopes), read_text(loads)) }
}

fn read_text(path: Path) -> Text {
  io.read_text(path) catch e { fail FileProblem { message: "{e.unquoted()}" } }
}

fn Paths.parse(self, stopes_text: Str, loads_text: Str) -> Frozen<Workbook> {
  Frozen.of(Workbook.read(stopes_text, loads_text)) catch e {
    path = match e.file {
      :stopes => @stopes
      :loads => @loads
    }

    fail FileProblem { message: "{path.display()}, line {e.line}: {e.problem}" }
  }
}
