// The gardens themselves, which darken as the evening goes on.
import ../rules/clock { Tick }
import ../rules/gardens { height, walkways, width }
import ../rules/geometry { Point }
import ../rules/night { Closure, Night }
import ./layout { At, path_along }
import ./figures { Palm, Person }

const fountain = Point { x: 560.0, y: 306.0 }

// There's room for a palm on each lawn, unless a stall stands there.
const lawns: List<Point> = [
  (122, 140), (270, 124), (418, 118), (560, 112), (704, 130), (854, 126), (1000, 146),
  (116, 310), (284, 300), (796, 314), (1008, 312),
  (270, 488), (436, 474), (688, 482), (854, 488), (998, 478),
].map(((x, y)) => Point { x: F64(x), y: F64(y) })

pub view Ground(tonight: Night, tick: Tick) {
  <g aria-hidden="true">
    <pattern id="grass" width="70" height="58" patternUnits="userSpaceOnUse">
      <path class="tufts" d="M10 14l2 5l3-6M48 42l2 5l3-6M55 12v3M22 46v3"/>
    </pattern>
    <rect class="lawn" width={width} height={height}/>
    <rect width={width} height={height} fill="url(#grass)"/>
    <path class="curb" d={path_along(walkways)}/>
    <path class="paving" d={path_along(walkways)}/>
    <path class="joints" d={path_along(walkways)}/>
    <Fountain/>
    for i, lawn in lawns key i {
      if tonight.market.stalls.all(stall => stall.point().distance_to(lawn) > 85.0) {
        <At point={lawn}><Palm variety={i}/></At>
      }
    }
    <rect class="dusk" width={width} height={height} style.opacity={min(F64(tick) / 40.0, 0.55)}/>
    if tonight.closure is some(closure) { <Obstruction closure={closure}/> }
    for post in tonight.open_posts() { <circle class="post" cx={post.x} cy={post.y} r="6"/> }
  </g>
}

view Fountain() {
  <At point={fountain}>
    <circle class="basin" r="46"/>
    <circle class="ripple" r="30"/>
    <circle class="ripple" r="18"/>
    <circle class="spout" r="7"/>
  </At>
}

view Obstruction(closure: Closure) {
  <path class="{closure.obstacle.name}-edge" d={path_along(closure.walkways)}/>
  <path class={closure.obstacle.name} d={path_along(closure.walkways)}/>
  for i, way in closure.walkways key i {
    for place in 1..=3 {
      <At point={way.from.point().toward(way.to.point(), F64(place) / 4.0)}>
        match closure.obstacle {
          :tide => <path class="wave" d="M-11 0q5.5-7 11 0t11 0"/>
          :audience => <Person variety={i * 3 + place}/>
        }
      </At>
    }
  }
}
