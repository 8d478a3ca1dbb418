// A case's property, the reach of its notice, and the parcels that it touches.
import extra/zoomable { Zoomable }
import ../rules/neighbors { Holding, Neighbor }
import ../rules/parcels { OwnerId, Parcel }
import ../rules/register { Register }
import ./drawing
import ./plat { Lot, Plat, Tint }

// `feet` is none if there's no notice to give. The `measured` owner's distances are drawn.
pub view NoticeMap(
  register: Register,
  site: Parcel,
  feet: Int?,
  neighbors: [Neighbor],
  measured: OwnerId?,
) {
  live frame = drawing.frame_around(site.outline, (feet else 100) + 90, 62)

  <figure class="map">
    <Zoomable label="Notice map">
      <Plat frame={@frame} streets={register.district.streets}>
        for _, parcel in register.parcels {
          <Lot parcel={parcel} tint={tint_of(parcel, site, neighbors)}/>
        }
        // A stroke with round corners covers just the ground within half its width of the outline.
        if feet is some(reach) {
          <polygon
            class="reach"
            points={drawing.svg_points(site.outline)}
            stroke-width={2 * reach}
          />
        }
        <polygon class="site-edge" points={drawing.svg_points(site.outline)}/>
        for neighbor in neighbors if measured == neighbor.owner key neighbor.owner {
          for index, holding in neighbor.holdings key index {
            <Measurement site={site} holding={holding}/>
          }
        }
      </Plat>
    </Zoomable>
    <ul class="map-key">
      <li><span class="swatch tint-site"></span>"The property"</li>
      if feet is some(reach) {
        <li><span class="swatch in-reach"></span>"Within {reach} ft"</li>
        <li><span class="swatch tint-owed"></span>"Needs a letter"</li>
        <li><span class="swatch tint-told"></span>"Has notice"</li>
      }
    </ul>
  </figure>
}

fn tint_of(parcel: Parcel, site: Parcel, all_neighbors: [Neighbor]) -> Tint {
  if parcel == site { return :site }
  neighbor = all_neighbors.first_where(it => it.owner == parcel.owner) else return :plain
  if not neighbor.holdings.any(it => it.parcel == parcel) { return :plain }
  match neighbor.standing {
    :told(_) => :told
    :owed(_) => :owed
    :since_hearing => :plain
  }
}

view Measurement(site: Parcel, holding: Holding) {
  <polygon class="measured" points={drawing.svg_points(holding.parcel.outline)}/>
  if holding.feet > 0
      and drawing.shortest_tape(site.outline, holding.parcel.outline) is some(tape) {
    <g class="tape">
      <line x1={tape.x1} y1={tape.y1} x2={tape.x2} y2={tape.y2}/>
      <text x={(tape.x1 + tape.x2) / 2.0} y={(tape.y1 + tape.y2) / 2.0 - 7.0}>
        "{holding.feet} ft"
      </text>
    </g>
  }
}
