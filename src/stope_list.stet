// The stopes that match what the clerk has typed, and which of them Enter would take.
import idmap { Id }
import ./mine { Stope }
import ./search
import ./workbook { Workbook }

pub type StopeList {
  pub readonly typed: Text,
  pub readonly ids: List<Id<Stope>>,
  pub row: Size = 0,
  // Rubbing out a search selects the first stope in the file, which the clerk hasn't chosen. So
  // Enter is refused until they type again, or pick a stope.
  pub readonly is_rubbed_out: Bool = false,
}

pub fn StopeList.new(book: Workbook, typed: Str) -> StopeList {
  StopeList { typed, ids: search.matching_stopes(book, typed) }
}

pub fn StopeList.selected(self) -> Id<Stope>? { @ids.get(@row) }

// Takes the clerk's edit of the search. Spaces alone don't count as typing.
pub fn StopeList.retype(edit self, book: Workbook, typed: Str) {
  is_rubbed_out = typed.is_blank() and (@is_rubbed_out or typed.size < @typed.size)
  self = StopeList { ..StopeList(book, typed), is_rubbed_out }
}

// The clerk has gone to the selected stope by a key or the mouse, so Enter may take it.
pub fn StopeList.pick(edit self) { @is_rubbed_out = false }

// Selects the stope that just refused a change, for which the files were read again. It may have
// been respelled, as from Grosse to Große, and no longer fit the search, which then becomes `name`.
pub fn StopeList.return_to(edit self, book: Workbook, stope: Id<Stope>, name: Str) {
  self = StopeList(book, @typed)
  if not @ids.has(stope) { self = StopeList(book, name) }
  @row = @ids.find(stope) else panic("a stope's full name finds it")
}
