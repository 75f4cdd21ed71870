// Tells whether a program has a file open for writing. io.is_open_for_writing can't be called
// during an io.update, because it opens the file's folder, so this opens that beforehand.
import file_details
import io
import system { FileName, OpenFile }
import unix { FileInfo }

pub type Writers { path: Path, folder: OpenFile, name: FileName }

// If the path is a link, they're the writers of the file that a save would replace.
pub fn Writers.of(path: Path) -> Writers {
  target = file_details.resolve_link(path)
  name = target.name() else fail io.error(path, :is_folder)
  match FileInfo.open_parent(target, :read) {
    :ok(folder) => Writers { path, folder, name }
    :failed(reason) => fail io.error(path, reason)
  }
}

// It's false if the system can't tell.
pub fn Writers.are_any(self) -> Bool {
  match FileInfo.has_writer_in(@folder, @name.bytes) {
    :yes => true
    :no | :unknown => false
    :failed(reason) => fail io.error(@path, reason)
  }
}
