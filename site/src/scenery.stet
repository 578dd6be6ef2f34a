// The desert at dusk, with the motel along the bottom.
import random

const width = 1600
const height = 200
const room_count = 9

data Star { x: Int, y: Int, radius: F64 }

const stars: List<Star> = scatter_stars()

fn scatter_stars() -> List<Star> {
  var rng = random.new(1960), scattered = List<Star>()
  for _ in 0..60 {
    scattered.push(Star { x: rng.below(width), y: rng.below(height), radius: 0.5 + rng.float() })
  }

  scattered
}

pub view Scenery(is_dimmed: Bool) {
  <div class="scenery" class.dimmed={is_dimmed} aria-hidden="true">
    <svg class="stars" viewBox="0 0 {width} {height}" preserveAspectRatio="xMidYMin slice">
      for i, star in stars key i { <circle cx={star.x} cy={star.y} r={star.radius}/> }
    </svg>
    <svg class="land" viewBox="0 0 {width} 260" preserveAspectRatio="xMidYMax slice">
      <path
        class="far"
        d="M0 150l90-8l34-52h150l22 40l70 26l300 10l180-16l40-34h70l18 30l190 14l70-20l26-74h44l10 22h110l30 66l146 22V260H0z"
      />
      <path class="near" d="M0 206q400-22 800-8t800-4V260H0z"/>
      <path
        class="cactus"
        d="M760 210V128M760 178q-24 0-24-30M760 164q22 0 22-26M1530 204v-54M1530 184q16 0 16-20"
      />
      <Rooms/>
    </svg>
  </div>
}

view Rooms() {
  <g transform="translate(90 158)">
    <path class="near" d="M0 14h560v50H0zM-16 16L0 0h560l22 16z"/>
    <path class="eaves" d="M-12 16H578"/>
    for room in 0..room_count {
      <rect class="door" x={14 + room * 60} y="26" width="14" height="28"/>
      <rect
        class="window"
        class.awake={room % 3 != 1}
        x={34 + room * 60}
        y="28"
        width="22"
        height="13"
      />
    }
  </g>
}
