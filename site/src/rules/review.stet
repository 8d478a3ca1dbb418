// The committee's table, which gives each kind of work its level of review.
import ./spelling

// The levels of review, from the lightest to the strictest.
pub table Level | label: Str {
  exempt        | "No review"
  staff         | "Staff review"
  hearing       | "Public hearing"
  full          | "Full committee"
}

// How much a property matters to the district.
pub table Significance | label: Str {
  non_contributing     | "Non-contributing"
  contributing         | "Contributing"
  landmark             | "Landmark"
}

// The parts of a property that work can touch, and that can be protected.
pub table Element | label: Str {
  porch           | "Porch"
  windows         | "Windows"
  doors           | "Doors"
  roof            | "Roof"
  chimney         | "Chimney"
  walls           | "Walls and trim"
  storefront      | "Storefront"
  fence           | "Fence"
  grounds         | "Grounds"
}

pub type KindId = distinct Int

pub data Feature { element: Element, description: Text }

// What the district protects about one property.
pub data Listing { significance: Significance, features: List<Feature> }

// One row of the table. It has a level for each significance, and one for a protected feature.
// `named_at_first` is there once it's been renamed, for the reason given at `no_row`.
pub data WorkKind {
  name: Text,
  touches: List<Element>,
  non_contributing: Level,
  contributing: Level,
  landmark: Level,
  protected: Level,
  named_at_first: Text? = none,
}

// A backup may have some other row under the same id, and this tells the two apart.
pub fn WorkKind.first_name(self) -> Text { @named_at_first else @name }

pub fn WorkKind.renamed(self, name: Str) -> WorkKind {
  claim result.name == name and result.first_name() == @first_name()

  if name == @name { self } else { WorkKind { ..self, name, named_at_first: @first_name() } }
}

// One piece of proposed work. It keeps the name that its kind had when it was filed, so that
// renaming a row doesn't reword an application or a letter.
pub data Work { kind: KindId, name: Text, details: Text }

// The work as it's compared with what was announced or heard, where spelling doesn't count.
pub fn Work.plain(self) -> Work { Work { ..self, details: spelling.plain(@details) } }

pub type ReviewTable = Map<KindId, WorkKind>

// Work points to its row by id, and must never take its review from some other row that comes to
// have that id. Three things could give a row that id, and each has its own guard:
// - Undo brings back an older count of ids, so `Register.skip_ids_of` keeps the higher one.
// - A saved case can list an id that its register has yet to give out, so `Register.new_kind_id`
//   passes over those.
// - A register that's restored or started afresh numbers its own rows, perhaps under an open form.
//   So a form keeps each row's first name, in `WorkLine.row_first_name`, and `named_at_first` keeps
//   it through a renaming. If the row with that id began with another name, `as_listed_in`
//   points the work at `no_row`.
//
// The register numbers its rows from 1, so work with this id stays out of the table.
const no_row = KindId(0)

// The work as it's to be saved from a form, which took it from a row that had `first_name`, or from
// none. If another row now has that id, the work isn't in the table.
pub fn Work.as_listed_in(self, kinds: ReviewTable, first_name: Text?) -> Work {
  claim kinds.has(no_row)
    or if kinds.get(result.kind) is some(row) {
      result.kind == @kind and first_name == row.first_name()
    }

  claim result == Work { ..self, kind: result.kind }
  claim if not kinds.has(@kind) or kinds.get(@kind)?.first_name() == first_name { result == self }

  row = kinds.get(@kind) else return self
  if first_name == row.first_name() { self } else { Work { ..self, kind: no_row } }
}

pub fn Level.is_at_least(self, other: Level) -> Bool {
  // The order is spelled out, so that moving a row of the table can't change what's strictest.
  claim result == match other {
    :exempt => true
    :staff => self != :exempt
    :hearing => self is :hearing | :full
    :full => self == :full
  }

  Int(self) >= Int(other)
}

pub fn Level.needs_hearing(self) -> Bool {
  claim result == @is_at_least(:hearing)

  self is :hearing | :full
}

fn stricter(a: Level, b: Level) -> Level {
  if a.is_at_least(b) { a } else { b }
}

pub fn WorkKind.usual_level(self, significance: Significance) -> Level {
  match significance {
    :non_contributing => @non_contributing
    :contributing => @contributing
    :landmark => @landmark
  }
}

// The review that one piece of work needs. Work that the table doesn't list gets the strictest.
pub fn level_of(work: Work, listing: Listing, kinds: ReviewTable) -> Level {
  claim if kinds.get(work.kind) is some(row) {
    // Protecting a feature never lightens a review, however the table is filled in.
    result.is_at_least(row.usual_level(listing.significance))
      and if (any feature in listing.features { row.touches.has(feature.element) }) {
        result.is_at_least(row.protected)
          and (result == row.protected or result == row.usual_level(listing.significance))
      } else {
        result == row.usual_level(listing.significance)
      }
  } else {
    result == :full
  }

  kind = kinds.get(work.kind) else return :full
  usual = kind.usual_level(listing.significance)
  is_protected = listing.features.any(feature => kind.touches.has(feature.element))
  if is_protected { stricter(usual, kind.protected) } else { usual }
}

// An application gets the strictest review that any of its work requires, and no more than that.
pub fn required_level(all_work: [Work], listing: Listing, kinds: ReviewTable) -> Level {
  claim every work in all_work { result.is_at_least(level_of(work, listing, kinds)) }
  claim result == :exempt or any work in all_work { result == level_of(work, listing, kinds) }

  var level = Level.exempt
  for work in all_work { level = stricter(level, level_of(work, listing, kinds)) }

  level
}
