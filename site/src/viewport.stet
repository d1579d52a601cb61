// Which part of the map the stage has to show, for a stop to be seen.
import page { Rect }
import extra/gestures { Motion }
import extra/zoomable/zoom { Extent, Zoom, drawn_at }
import ./transit

// A dropper's ring touches the map's edge, so rounding may put it just off the stage.
const slack = 0.5

// Where things are drawn just now. `cover` is the zoom buttons, which lie over the map.
pub data Layout { stage: Rect, cover: Rect, map: Rect }

// The same view if a stop's ring and buttons can be seen. If not, the map is dragged until the ring
// is in the middle of the stage, or as near as the map's edges allow.
pub fn showing(current: Zoom, layout: Layout, ring: Rect, buttons: [Rect]) -> Zoom {
  if ([ring] + buttons).all(part => layout.shows(layout.at_rest(part, current))) { return current }

  (from, (across, down)) = (layout.at_rest(ring, current), layout.extents())
  (x, y) = (across.frame / 2.0, down.frame / 2.0)
  drag = Motion {
    x,
    y,
    dx: layout.stage.x + x - (from.x + from.width / 2.0),
    dy: layout.stage.y + y - (from.y + from.height / 2.0),
  }

  var moved = current
  moved.follow(drag, across, down, current.scale)
  moved
}

// When it's zoomed out, the map is as large as fits the stage.
fn Layout.extents(self) -> (Extent, Extent) {
  (width, height) = (F64(transit.size.x), F64(transit.size.y))
  fit = min(@stage.width / width, @stage.height / height)
  (Extent(@stage.width, width * fit), Extent(@stage.height, height * fit))
}

// Where a part of the map will end up. The map glides to each new view, and Tab can be quicker.
fn Layout.at_rest(self, part: Rect, target: Zoom) -> Rect {
  (across, down) = @extents()
  growth = across.picture * target.scale / @map.width
  Rect {
    x: @stage.x + drawn_at((part.x - @map.x) / @map.width, target.x, target.scale, across),
    y: @stage.y + drawn_at((part.y - @map.y) / @map.height, target.y, target.scale, down),
    width: part.width * growth,
    height: part.height * growth,
  }
}

fn Layout.shows(self, part: Rect) -> Bool {
  @stage.x - slack <= part.x
    and part.x + part.width <= @stage.x + @stage.width + slack
    and @stage.y - slack <= part.y
    and part.y + part.height <= @stage.y + @stage.height + slack
    and not part.overlaps(@cover)
}
