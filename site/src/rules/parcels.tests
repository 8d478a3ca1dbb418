fn lot(owner: Int, left: Int) -> Parcel {
  Parcel {
    address: "",
    description: "",
    owner: OwnerId(owner),
    listing: Listing { significance: :contributing, features: [] },
    outline: outlines.rectangle(left, 0, left + 50, 100),
  }
}

test "an owner of several parcels in range is listed once, and one beyond it isn't" {
  street = [lot(1, 0), lot(2, 50), lot(2, 100), lot(3, 900), lot(3, 150), lot(4, 200)]
  parcels = Map.of(street, parcel => (ParcelId(parcel.outline[0].x), parcel))
  expect owners_within(parcels, 100, street[0]).map(id => Int(id)) == [1, 2, 3]
  expect owners_within(parcels, 99, street[0]).map(id => Int(id)) == [1, 2]
}
