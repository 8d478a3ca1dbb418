// The pieces that every map is made of. One unit of the drawing is one foot.
import ../rules/edges { Point }
import ../rules/parcels { Parcel }
import ../rules/register { Register, Street }
import ../rules/review { Significance }
import ./drawing { Frame }

// How a parcel is filled in.
pub type Tint = plain | site | owed | told

pub fn all_points(register: Register) -> List<Point> {
  corners = register.parcels.values().flat_map(parcel => parcel.outline)
  ends = register.district.streets.flat_map(street => [street.line.from, street.line.to])
  corners + ends
}

pub fn whole_district(register: Register, margin: Int, shape: Int) -> Frame {
  drawing.frame_around(all_points(register), margin, shape)
}

// The streets and the scale bar, with whatever else the map shows in between. Everything on a
// map is also in a list or a field beside it, which is what keyboards and screen readers use.
pub view Plat(frame: Frame, streets: [Street], children: view(), ...svg) {
  <svg
    class="plat"
    viewBox="{frame.left} {frame.top} {frame.width} {frame.height}"
    role="presentation"
    aria-hidden="true"
    ...
  >
    for index, street in streets key index {
      line = street.line
      <line class="street" x1={line.from.x} y1={line.from.y} x2={line.to.x} y2={line.to.y}/>
    }
    for index, street in streets key index { <StreetName street={street}/> }
    children()
    <ScaleBar frame={frame}/>
  </svg>
}

view StreetName(street: Street) {
  line = street.line
  (x, y) = ((line.from.x + line.to.x) / 2, (line.from.y + line.to.y) / 2)

  <text class="street-name" transform="translate({x} {y}) rotate({drawing.text_angle(line)})">
    {street.name}
  </text>
}

view ScaleBar(frame: Frame) {
  unit = F64(frame.width) / 100.0
  feet = frame.scale_feet()
  (x, y) = (F64(frame.left) + 2.0 * unit, F64(frame.top + frame.height) - 1.5 * unit)

  <g class="scale-bar" transform="translate({x} {y})">
    <path d="M0 {-unit} V0 H{feet} V{-unit}"/>
    <text x={F64(feet) + unit} font-size={1.5 * unit}>"{feet} ft"</text>
  </g>
}

pub view Lot(parcel: Parcel, tint: Tint = :plain, ...g) {
  spot = drawing.label_spot(parcel.outline)
  <g class="lot tint-{tint.name}" role="presentation" ...>
    <title>{parcel.address}</title>
    <polygon points={drawing.svg_points(parcel.outline)}/>
    <g transform="translate({spot.x} {spot.y})">
      <Building significance={parcel.listing.significance}/>
      <text class="house-number" y="26">{parcel.address.cut(' ').0}</text>
    </g>
  </g>
}

table silhouette(significance: Significance) -> Literal {
  :non_contributing => "M-14 6 V-12 H14 V6 Z"
  :contributing     => "M-14 6 V-11 H-18 L0 -26 L7 -20 V-25 H11 V-17 L18 -11 H14 V6 H4 V-5 H-4 V6 Z"
  :landmark         => "M-19 6 V-12 L-6 -21 V-30 L0 -46 L6 -30 V-21 L19 -12 V6 H5 V-4 A5 5 0 0 0 -5 -4 V6 Z"
}

pub view Building(significance: Significance) {
  <path class="building building-{significance.name}" d={silhouette(significance)}/>
}

pub view Pin(at: Point, number: Int, ...g) {
  <g class="pin" transform="translate({at.x} {at.y + 8})" ...>
    <path d="M0 0 L-17 -25 A22 22 0 1 1 17 -25 Z"/>
    <text y="-31">"{number}"</text>
  </g>
}
