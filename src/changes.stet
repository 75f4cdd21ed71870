// A change that the clerk asks for. judging.stet makes one in the workbook, or says why it can't.
import ./mine { Load, Place }

// A move of a load, as the clerk saw it, between stopes or to or from none. It has names and not
// ids, so that it means the same after the files have been read again.
pub data Move { load: Load, from: Place, to: Text? }

// Which loads a change is to. An undo's are those of an earlier change.
pub type Kind = selected | marked | undo

// They're oldest first, and no load has two.
pub type Moves = List<Move> where it.size > 0

// Moves that are made all together, or not at all.
pub data Change { kind: Kind, moves: Moves }

pub fn Change.first(self) -> read Move { @moves[0] }

pub fn Change.last(self) -> read Move { @moves[@moves.size - 1] }

// Someone else has changed or removed the load with this ticket, or removed the stope of this name.
pub type Conflict = load_changed(Text) | stope_gone(Text)
