// The pieces of a drawing on a scale from 0 to 100%. They repeat what the text beside them says, so
// screen readers skip them.
import ../../share/chances { Range }

// Returns a chance as a percentage of the scale's width.
pub fn along(chance: Int) -> F64 { F64(chance) / 10.0 }

// Holds spans and markers.
pub view Track(children: view(), ...div) {
  <div class="track" aria-hidden="true" ...>children()</div>
}

pub view Span(range: Range, ...div) {
  <div
    class="span"
    style.left="{along(range.low)}%"
    style.width="{along(range.width())}%"
    ...
  ></div>
}

pub view Marker(at: Int, ...div) {<div class="marker" style.left="{along(at)}%" ...></div>}

pub view Axis(...div) {
  <div class="axis" aria-hidden="true" ...>
    for tick in [0, 25, 50, 75, 100] { <span style.left="{tick}%">"{tick}%"</span> }
  </div>
}
