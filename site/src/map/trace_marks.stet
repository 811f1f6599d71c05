// What the map shows of a trace.
import ../rules/geometry { Point }
import ../rules/stalls { Stall }
import ../rules/tracing { Trace }
import ../words
import ./layout { At, on_screen, path_along }

// This goes under the cables, so that their gauges still show.
pub view TracedWay(found: Trace) {
  <path class="way" d={path_along(found.way.map(leg => leg.cable.walkway))}/>
  if found.remedy is :swap(walkway, _) { <path class="stripes" d={path_along([walkway])}/> }
}

// Whether one of the losses hangs where the stall's name usually is, above its awning.
pub fn hangs_over_name(found: Trace, stall: Stall) -> Bool {
  found.way.any(leg => is_above_name(on_screen(leg.cable.walkway.middle().minus(stall.point()))))
}

// `middle` is the middle of a cable, measured on the screen from the middle of a stall.
fn is_above_name(middle: Point) -> Bool { middle.x.abs() < 70.0 and -85.0 < middle.y < -45.0 }

// Each loss hangs below its cable's load, and the swap's tag stands above it.
pub view TracedLosses(found: Trace) {
  for i, leg in found.way key i {
    <At point={leg.cable.walkway.middle()}>
      <g class="leg" data-cable="{leg.cable.walkway.from.name}-{leg.cable.walkway.to.name}">
        if found.costliest == leg {
          <g class="loss costliest">
            <rect x="-36" y="11" width="72" height="20"/>
            <path d="M-32 26h12l-6-11Z"/>
            <text x="8" y="26">"−{words.percent(leg.loss)}"</text>
          </g>
        } else {
          <g class="loss">
            <rect x="-29" y="11" width="58" height="20" rx="9"/>
            <text y="26">"−{words.percent(leg.loss)}"</text>
          </g>
        }
        if found.remedy is :swap(walkway, _) and walkway == leg.cable.walkway {
          <g class="swap">
            <rect x="-26" y="-30" width="52" height="19" rx="9"/>
            <text y="-16.5">"swap"</text>
          </g>
        }
      </g>
    </At>
  }
}
