// Drawing a parcel's outline on the map, or typing its corners.
import icons { Icon }
import extra/zoomable { Zoomable }
import ../rules/edges { Coordinate, Point }
import ../rules/outlines
import ../rules/parcels { ParcelId }
import ../rules/register { Register }
import ./drawing { Frame }
import ./plat { Lot, Plat }

const margin_feet = 100
const shape = 64

pub view OutlineEditor(register: Register, parcel: ParcelId?, edit corners: List<Point>) {
  // A click adds a corner only to a new outline, so that a stray one can't spoil an old one.
  var is_drawing = @corners.is_empty()

  <div class="stack">
    <figure class="map">
      <Sketch register={register} parcel={parcel} corners={edit @corners} is_drawing={@is_drawing}/>
      <ul class="map-key">
        <li>
          if @is_drawing {
            "Click each corner in turn. Drag one to move it."
          } else {
            "Drag a corner to move it."
          }
        </li>
      </ul>
    </figure>
    <div class="row">
      <OutlineStatus corners={@corners}/>
      <button type="button" class="small end" on.click={@corners.push(next_corner(@corners))}>
        "Add a corner"
      </button>
      <button
        type="button"
        class="small"
        on.click={
          @corners = []
          @is_drawing = true
        }
      >
        "Redraw"
      </button>
    </div>
    <CornerFields corners={edit @corners}/>
  </div>
}

// The map stays still while an outline is drawn on it, and grows only for a corner that's typed.
fn frame_for(register: Register, corners: [Point]) -> Frame {
  usual = plat.whole_district(register, margin_feet, shape)
  if corners.all(corner => usual.has(corner)) { return usual }
  drawing.frame_around(plat.all_points(register) + corners, margin_feet, shape)
}

// It goes halfway along the edge that closes the outline.
fn next_corner(corners: [Point]) -> Point {
  if corners.is_empty() { return Point { x: 100, y: 100 } }
  drawing.average([corners[0], corners[corners.size - 1]])
}

view Sketch(register: Register, parcel: ParcelId?, edit corners: List<Point>, is_drawing: Bool) {
  var zoom = zoomable.Zoom.new()
  var held: Int? = none
  live frame = frame_for(register, @corners)
  live others = register.parcels.keys().filter(id => parcel != id).map(id => register.parcels[id])

  fn point_under(event: PointerEvent) -> Point {
    point = @frame.point_at(event.x / event.width, event.y / event.height)
    drawing.snapped(point, @others.flat_map(other => other.outline))
  }

  fn add_corner(point: Point) {
    if not @corners.has(point) { @corners.push(point) }
  }

  <Zoomable label="Outline map" zoom={edit @zoom}>
    <Plat
      id="sketch"
      frame={@frame}
      streets={register.district.streets}
      on.click={if is_drawing { add_corner(point_under(event)) }}
      on.pointermove={
        if @held is some(index) and index < @corners.size { @corners[index] = point_under(event) }
      }
      on.pointerup={@held = none}
      on.pointercancel={@held = none}
    >
      for index, other in @others key index { <Lot parcel={other}/> }
      <polygon class="sketched" points={drawing.svg_points(@corners)}/>
      for index, corner in @corners key index {
        <g
          class="handle"
          role="presentation"
          transform="translate({corner.x} {corner.y}) scale({F64(@frame.width) / 700.0 / @zoom.scale})"
          on.pointerdown={
            event.stop_propagation()
            if event.button == 0 { @held = index }
          }
          on.pointermove={}
          on.click={event.stop_propagation()}
        >
          <circle r="9"/>
          <text y="4">"{index + 1}"</text>
        </g>
      }
    </Plat>
  </Zoomable>
}

view OutlineStatus(corners: [Point]) {
  <strong class="outline-status" role="status">
    if corners.size < 3 {
      "It needs three or more corners."
    } else if outlines.is_simple(corners) {
      "{outlines.area(corners).with_commas()} sq ft"
    } else {
      <span class="danger">"Its edges can't cross or overlap."</span>
    }
  </strong>
}

view CornerFields(edit corners: List<Point>) {
  if not @corners.is_empty() {
    <small class="muted">"Corners, in feet east and south of the map's origin"</small>
  }
  <ol class="corners">
    for index, _ in @corners key index {
      number = index + 1
      <li>
        <span>"{number}"</span>
        <CoordinateField label="Corner {number} east" feet={edit @corners[index].x}/>
        <CoordinateField label="Corner {number} south" feet={edit @corners[index].y}/>
        <button
          type="button"
          class="ghost icon small"
          aria-label="Remove corner {number}"
          on.click={_ = @corners.remove(index)}
        >
          <Icon name={icons.x}/>
        </button>
      </li>
    }
  </ol>
}

// Enter does nothing, since it would save an outline that may be only half typed.
view CoordinateField(label: Str, edit feet: Coordinate) {
  <input
    aria-label={label}
    inputmode="numeric"
    required
    value={edit @feet}
    on.keydown.enter.prevent={}
  />
}
