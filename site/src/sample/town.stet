// The streets, parcels and owners of a made-up district.
import ../rules/edges { Edge, Point }
import ../rules/outlines { Outline }
import ../rules/parcels { Owner, OwnerId, Parcel }
import ../rules/register { Register, Street }
import ../rules/review { Element, Feature, Listing, Significance }

pub const streets: List<Street> = [
  street("Elm Street", (20, 190), (1260, 190)),
  street("Mill Street", (20, 500), (1260, 500)),
  street("Church Street", (425, 20), (425, 690)),
  street("Canal Road", (824, 20), (958, 690)),
]

// Church Street and Canal Road cut each row of lots into three blocks.
type Block = west | middle | east

// A lot has its house number, its owner and its description.
data Row { street: Text, top: Int, bottom: Int, block: Block, lots: List<(Int, Text, Text)> }

const rows: List<Row> = [
  row("Elm Street", 40, 165, :west, [
    (11, "Beatrice Lund", "Greek Revival house, 1841"),
    (13, "Samuel Okafor", "Italianate house, 1868"),
    (15, "Noor and Idris Rahman", "Queen Anne house, 1892"),
    (17, "Walter Finch", "Ranch house, 1962"),
  ]),
  row("Elm Street", 40, 165, :middle, [
    (21, "First Parish Church", "Meetinghouse, 1806"),
    (23, "First Parish Church", "Parsonage, 1824"),
    (25, "Imogen Vance", "Federal house, 1812"),
  ]),
  row("Elm Street", 40, 165, :east, [
    (31, "Tomas Reyes", "Foursquare, 1911"),
    (33, "Hana Kobayashi", "Bungalow, 1921"),
    (35, "Desmond Achebe", "Bungalow, 1923"),
    (37, "Lotte Brandt", "Split-level house, 1974"),
  ]),
  row("Elm Street", 215, 345, :west, [
    (12, "Harlow Rentals LLC", "Double house, 1885"),
    (14, "Marguerite Ellison", "Queen Anne house, 1889"),
    (16, "Harlow Rentals LLC", "Double house, 1886"),
    (18, "Priya Natarajan", "Second Empire house, 1874"),
  ]),
  row("Elm Street", 215, 475, :middle, [
    (20, "Town of Alder Mills", "Town green and bandstand, 1790"),
  ]),
  row("Elm Street", 215, 345, :east, [
    (32, "Owen Pritchard", "Gothic cottage, 1853"),
    (34, "Celia Marchetti", "Shingle house, 1898"),
    (36, "Jonah Weiss", "Colonial Revival house, 1926"),
    (38, "Amara Diallo", "Cape, 1951"),
  ]),
  row("Mill Street", 345, 475, :west, [
    (41, "Felix Novak", "Millworker's cottage, 1848"),
    (43, "Harlow Rentals LLC", "Millworker's cottage, 1848"),
    (45, "Ruth Abernathy", "Millworker's cottage, 1849"),
    (47, "Alder Mills Library", "Library, 1903"),
  ]),
  row("Mill Street", 345, 475, :east, [
    (61, "Grace Thibodeau", "Lock keeper's house, 1831"),
    (63, "Emeka Nwosu", "Boarding house, 1857"),
    (65, "Sylvia Park", "Duplex, 1988"),
  ]),
  row("Mill Street", 525, 670, :west, [
    (42, "Arthur Quill", "Folk Victorian house, 1881"),
    (44, "Mei-Lin Zhao", "Folk Victorian house, 1883"),
    (46, "Dov Feldman", "Service garage, 1958"),
  ]),
  row("Mill Street", 525, 670, :middle, [
    (50, "Rosa Delgado", "Bakery, 1894"),
    (52, "Pruitt Hardware Co.", "Hardware store, 1879"),
    (54, "Pruitt Hardware Co.", "Feed store, 1884"),
    (56, "Harlow Rentals LLC", "Odd Fellows hall, 1890"),
    (58, "Valley Savings Bank", "Bank branch, 1979"),
  ]),
  row("Mill Street", 525, 670, :east, [
    (62, "Millrace Partners", "Woolen mill, 1846"),
    (64, "Millrace Partners", "Dye house, 1872"),
  ]),
]

table listing_of(number: Int) -> Listing {
  14                               => listed(:contributing, [(:porch, "Wraparound, with turned posts"), (:windows, "Stained glass on the stairs")])
  18                               => listed(:contributing, [(:roof, "Patterned slate mansard")])
  20                               => listed(:landmark, [(:grounds, "Avenue of elms"), (:fence, "Granite posts and iron rails")])
  21                               => listed(:landmark, [(:roof, "Steeple and weathervane"), (:doors, "Paneled, with a fanlight")])
  25                               => listed(:landmark, [(:windows, "Twelve-over-twelve sashes"), (:chimney, "Paired end stacks")])
  32                               => listed(:contributing, [(:walls, "Carved bargeboards")])
  52                               => listed(:contributing, [(:storefront, "Cast iron, with prism glass")])
  62                               => listed(:landmark, [(:walls, "Brick stair tower")])
  17 or 37 or 38 or 46 or 58 or 65 => listed(:non_contributing, [])
  else                             => listed(:contributing, [])
}

fn street(name: Str, from: (Int, Int), to: (Int, Int)) -> Street {
  line = Edge { from: Point { x: from.0, y: from.1 }, to: Point { x: to.0, y: to.1 } }
  Street { name, line }
}

fn row(name: Str, top: Int, bottom: Int, block: Block, lots: List<(Int, Text, Text)>) -> Row {
  Row { street: name, top, bottom, block, lots }
}

fn listed(significance: Significance, protected: List<(Element, Text)>) -> Listing {
  features = protected.map(((element, description)) => Feature { element, description })
  Listing { significance, features }
}

// Canal Road runs at a slant, so where a block begins and ends depends on how far south it is.
fn Block.span(self, south: Int) -> (Int, Int) {
  match self {
    :west => (40, 400)
    :middle => (450, 795 + south / 5)
    :east => (845 + south / 5, 1240)
  }
}

fn Row.corner(self, lot_line: Int, south: Int) -> Point {
  (left, right) = @block.span(south)
  Point { x: left + (right - left) * lot_line / @lots.size, y: south }
}

fn Row.outline(self, lot: Int) -> Outline {
  [@corner(lot, @top), @corner(lot + 1, @top), @corner(lot + 1, @bottom), @corner(lot, @bottom)]
}

// An owner's mail goes to the first parcel that they're listed for.
pub fn add_parcels(edit register: Register) {
  var owner_ids = Map<Text, OwnerId>()
  for lots in rows {
    for index, (number, name, description) in lots.lots {
      address = "{number} {lots.street}"
      if not owner_ids.has(name) {
        owner = Owner { name, address: "{address}, Alder Mills" }
        owner_ids[name] = register.save_owner(none, owner)
      }

      (listing, outline) = (listing_of(number), lots.outline(index))
      parcel = Parcel { address, description, owner: owner_ids[name], listing, outline }
      _ = register.save_parcel(none, parcel)
    }
  }
}
