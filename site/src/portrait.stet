// A before-and-after portrait. It keeps the style rather than a picture, and is painted from that.
import json { Json }
import ./camera { Camera }
import ./geometry { Point, point }
import ./style { Style }

pub const album_size = 6

pub data Portrait { style: Style, trips: Size }

pub fn Portrait.caption(self) -> Text { "{@trips.with_noun("trip", "trips")} down the slide" }

// The newest portraits, newest first.
pub data Album { portraits: List<Portrait> = [] } where portraits.size <= album_size

Portrait is Json
Album is Json

pub fn Album.add(edit self, newest: Portrait) {
  var kept = [newest] + @portraits.filter(other => other != newest)
  kept.truncate(album_size)
  @portraits = kept
}

// A square view of the head and shoulders that takes in all of these strands.
pub fn frame_round(paths: [List<Point>]) -> Camera {
  var low = point(-170.0, -150.0), high = point(170.0, 180.0)
  for path in paths {
    for at in path {
      low = low.min(at)
      high = high.max(at)
    }
  }

  // Any spare room goes above the head.
  span = (high - low).max_abs_component() + 60.0
  Camera { center: point((low.x + high.x) / 2.0, high.y + 30.0 - span / 2.0), span }
}
