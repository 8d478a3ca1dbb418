// Parcels, their owners, and who owns land near a property.
import ./edges { Feet }
import ./outlines { Outline }
import ./review { Listing }

pub type OwnerId = distinct Int
pub type ParcelId = distinct Int

pub data Owner { name: Text, address: Text }

pub data Parcel {
  address: Text,
  description: Text,
  owner: OwnerId,
  listing: Listing,
  outline: Outline,
}

pub type Parcels = Map<ParcelId, Parcel>

pub fn Parcel.is_within(self, feet: Feet, site: Parcel) -> Bool {
  outlines.are_within(site.outline, @outline, feet)
}

// Everyone who owns land within `feet` of the site's edge. That includes the site's own owner.
pub fn owners_within(parcels: Parcels, feet: Feet, site: Parcel) -> List<OwnerId> {
  claim every _, parcel in parcels {
    if parcel.is_within(feet, site) { result.has(parcel.owner) }
  }

  claim every owner in result {
    any _, parcel in parcels { parcel.owner == owner and parcel.is_within(feet, site) }
  }

  // An owner of several parcels is listed once.
  claim every later in 0..result.size {
    every earlier in 0..later { result[earlier] != result[later] }
  }

  var owners = List<OwnerId>()
  for _, parcel in parcels {
    if parcel.is_within(feet, site) and not owners.has(parcel.owner) { owners.push(parcel.owner) }
  }

  owners
}
