// Finds the place that the nesting alone gives, which is where the other rules start from.
import ./complaints { Listing, Place }
import ./nesting { Position, Visit }
import ./paths

pub spec fn is_outside_packages(place: Place) -> Bool {
  file = place.file else return true
  paths.origin(file) != :library
}

// Nobody edits a package, so its complaints go to the nearest file that led to it. A listing's go
// on to one of hers, since code in a heading is also set from the .toc.
fn leave_packages(take place: Place, visits: [Visit], innermost: Int) -> Place {
  claim if place.doubt is not none or result.file is none { result.doubt is not none }
  claim result.chapter == place.chapter
  claim if place.file is none { is_outside_packages(result) }
  claim if visits.get(innermost) is some(open) and paths.origin(open.path) != :library {
    result.file == open.path
  }

  is_listing = paths.is_listing(visits[innermost].path)
  var at = innermost, doubt = place.doubt
  while paths.origin(visits[at].path) == :library
      or (is_listing and paths.origin(visits[at].path) == :generated) {
    doubt = doubt else visits[at].outer.doubt
    at = visits[at].outer.visit else return Place { ..place, doubt: :no_file }
  }

  if not paths.has_extension(visits[at].path) { doubt = doubt else :odd_name }
  Place { ..place, file: visits[at].path, doubt }
}

// Notes the package or the listing that a complaint's line belongs to.
pub fn in_package(take place: Place, path: Str, line: Int?) -> Place {
  outer = Place { file: place.file, chapter: place.chapter, doubt: place.doubt }
  if paths.is_listing(path) { return Place { ..outer, listing: Listing { path, line } } }
  name = paths.base_name(path)
  Place { ..outer, package: if line is some(number) { "{name}, line {number}" } else { name } }
}

// Finds a place from the nesting alone.
pub fn by_nesting(visits: [Visit], position: Position, line: Int?) -> Place {
  // Doubt about the nesting is never dropped, and a place with no file is always uncertain.
  claim if position.doubt is not none or result.file is none { result.doubt is not none }

  at = position.visit else return Place { line, doubt: :no_file }
  var place = Place { line, chapter: position.chapter, doubt: position.doubt }
  if paths.origin(visits[at].path) == :library { place = in_package(place, visits[at].path, line) }
  leave_packages(place, visits, at)
}
