import extra/zoomable { Zoomable }
import ../rules/parcels { ParcelId }
import ../rules/register { Register }
import ../rules/review { Significance }
import ./plat { Building, Lot, Plat }

// The whole district, with a parcel to pick. Any children are drawn on top.
pub view DistrictMap(register: Register, hint: Str, children: view(), on.pick: ParcelId) {
  <figure class="map">
    <Zoomable label="District map">
      <Plat frame={plat.whole_district(register, 20, 66)} streets={register.district.streets}>
        for id, parcel in register.parcels {
          <Lot parcel={parcel} class="pickable" on.click={on.pick(id)}/>
        }
        children()
      </Plat>
    </Zoomable>
    <ul class="map-key">
      for significance in Significance.all.reversed() {
        <li>
          <svg viewBox="-22 -46 44 54" aria-hidden="true">
            <Building significance={significance}/>
          </svg>
          {significance.label}
        </li>
      }
      <li class="hint">
        if register.parcels.is_empty() { "There are no parcels yet" } else { "{hint}" }
      </li>
    </ul>
  </figure>
}
