// The parts that the bearing diagram and the site's map share.
import ./plotting { Point, Scale, radius }
import ./rules/compass

const face = radius + 14.0

pub view Dial(scale: Scale) {
  <g>
    <circle class="face" r={face}/>
    for bearing in 0..360 by 5 {
      length = if bearing % 45 == 0 { 9.0 } else { 4.0 }
      <line class="tick" y1={-face} y2={length - face} transform="rotate({bearing})"/>
    }
    for bearing in 0..360 by 45 {
      at = plotting.toward(bearing, face + 14.0)
      <text class="point" class.cardinal={bearing % 90 == 0} x={at.x} y={at.y}>
        {compass.point_name(bearing)}
      </text>
    }
    for ring in 1..=scale.rings {
      ring_radius = radius * F64(ring) / F64(scale.rings)
      <circle class="ring" r={ring_radius}/>
      <text class="range" y={7.0 - ring_radius}>"{ring * scale.km_per_ring} km"</text>
    }
  </g>
}

pub view House(at: Point) {
  <path class="house" d="M-8 8V-2L0-10L8-2V8Z" transform="translate({at.x} {at.y})"/>
}
