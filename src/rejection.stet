// Why a request was rejected.
import ./grid { Cell }
import ./surveys { Name }

pub type Rejection =
  | syntax  // The line isn't a request, or an argument is out of range.
  | too_large  // A line or a survey is over its limit.
  | unauthorized  // The first line wasn't AUTH with a district's token.
  | stale(Int)  // The survey doesn't follow the district's latest revision, which is this.
  | overlap(Cell)  // The cell would be in two plots of ground, or of this territory.
  | trespass(Cell, Name)  // The survey would take a cell that belongs to this other district.
  | duplicate(Name)  // Two of the survey's patches have this name.
  | no_ground  // The survey has a patch, but no ground for it to be in.
  | outside(Cell)  // A patch lists this cell, which isn't in the survey's ground.
  | shared_cell(Cell)  // Two patches list this cell.
  | region_full  // The surveys together would be over the region's quota.
  | unknown  // There's no such patch, infestation or change.
  | try_later  // Nothing was done, and the same request may work later.
  | damaged  // Nothing was done, and the request can't work until a backup is restored.
  | unconfirmed  // The survey may or may not have been saved.

pub fn Rejection.reply(self) -> Text {
  match self {
    :syntax => "ERR syntax\n"
    :too_large => "ERR too-large\n"
    :unauthorized => "ERR unauthorized\n"
    :stale(revision) => "ERR stale {revision}\n"
    :overlap(cell) => "ERR overlap {cell.word()}\n"
    :trespass(cell, owner) => "ERR trespass {cell.word()} {owner}\n"
    :duplicate(name) => "ERR duplicate {name}\n"
    :no_ground => "ERR no-ground\n"
    :outside(cell) => "ERR outside {cell.word()}\n"
    :shared_cell(cell) => "ERR shared-cell {cell.word()}\n"
    :region_full => "ERR region-full\n"
    :unknown => "ERR unknown\n"
    :try_later => "ERR try-later\n"
    :damaged => "ERR damaged\n"
    :unconfirmed => "ERR unconfirmed\n"
  }
}
