const porch = Work { kind: KindId(1), name: "Replace a porch", details: "" }
const paint = Work { kind: KindId(2), name: "Repaint", details: "" }

fn small_table() -> ReviewTable {
  var kinds = Map<KindId, WorkKind>()
  kinds[porch.kind] = WorkKind {
    name: porch.name,
    touches: [:porch],
    non_contributing: :exempt,
    contributing: :staff,
    landmark: :full,
    protected: :hearing,
  }

  kinds[paint.kind] = WorkKind {
    name: paint.name,
    touches: [:walls, :doors],
    non_contributing: :exempt,
    contributing: :exempt,
    landmark: :staff,
    protected: :staff,
  }

  kinds
}

fn listed(significance: Significance, protected: [Element]) -> Listing {
  Listing { significance, features: protected.map(element => Feature { element, description: "" }) }
}

test "each significance reads its own column" {
  levels = Significance.all.map(it => level_of(porch, listed(it, []), small_table()))
  expect levels == [:exempt, :staff, :full]
}

test "a protected feature raises only the work that touches it" {
  expect level_of(porch, listed(:contributing, [:roof, :porch]), small_table()) == :hearing
  expect level_of(porch, listed(:contributing, [:roof]), small_table()) == :staff
  expect level_of(paint, listed(:contributing, [:doors]), small_table()) == :staff
}

test "a protected feature doesn't lighten a landmark's review" {
  expect level_of(porch, listed(:landmark, [:porch]), small_table()) == :full
}

test "the strictest work decides, wherever it comes in the list" {
  listing = listed(:contributing, [:porch])
  expect required_level([paint, porch], listing, small_table()) == :hearing
  expect required_level([porch, paint], listing, small_table()) == :hearing
  expect required_level([paint], listing, small_table()) == :exempt
  expect required_level([], listing, small_table()) == :exempt
}

test "work that the table doesn't list goes to the full committee" {
  expect level_of(porch, listed(:non_contributing, []), Map()) == :full
}
