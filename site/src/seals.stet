// The pieces that the drawings are made of.
import extra/zoomable { Zoomable }
import ../../share/answers { Kind }
import ./geometry { Arrow, Frame, Point, count_radius, frame_around, seal_radius }

// A drawing that's wider than this is too small to read on a phone, unless it can be zoomed.
const widest_plain = 450.0

// A drawing at its natural size, which shrinks if there's less room than that.
pub view Canvas(label: Str, centers: List<Point>, children: view()) {
  live frame = frame_around(centers)

  if @frame.width > widest_plain {
    <Zoomable label={label} most={4.0}>
      <div class="above-buttons"><Picture label={label} frame={@frame}>children()</Picture></div>
    </Zoomable>
  } else {
    <Picture label={label} frame={@frame}>children()</Picture>
  }
}

view Picture(label: Str, frame: Frame, children: view()) {
  <svg
    viewBox="{frame.left} {frame.top} {frame.width} {frame.height}"
    width={frame.width}
    role="img"
    aria-label={label}
  >
    children()
  </svg>
}

// The name is HTML, which wraps a long one in any language.
pub view Seal(name: Str, kind: Kind, center: Point, is_faded: Bool = false) {
  <g class="seal {kind.name}" class.faded={is_faded}>
    <title>{name}</title>
    <circle cx={center.x} cy={center.y} r={seal_radius}/>
    if kind is :own_reason {
      <circle class="rim" cx={center.x} cy={center.y} r={seal_radius - 4.0}/>
    }
    <foreignObject
      x={center.x - seal_radius}
      y={center.y - seal_radius}
      width={2.0 * seal_radius}
      height={2.0 * seal_radius}
    >
      <div class="face"><span>{name}</span></div>
    </foreignObject>
  </g>
}

// An arrow that stands for several referrals is thicker, and says how many if it has a place to.
pub view ArrowShape(arrow: Arrow, label: Str, count: Int = 1, count_at: Point? = none) {
  <g class="arrow" aria-label={label}>
    <path class="shaft" d={arrow.shaft} stroke-width={1 + min(count, 4)}/>
    <path class="head" d={arrow.head}/>
    if count_at is some(at) {
      <circle cx={at.x} cy={at.y} r={count_radius}/>
      <text x={at.x} y={at.y}>"{count}"</text>
    }
  </g>
}
