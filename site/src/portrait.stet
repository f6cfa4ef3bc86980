// A before-and-after portrait. It keeps the style rather than a picture, and is painted from that.
import json { Json }
import ./camera { Camera }
import ./charge { Forces }
import ./figure { Mood }
import ./geometry { Point, point }
import ./style { Style }

pub const album_size = 6

pub data Portrait { style: Style, trips: Size }

pub fn Portrait.caption(self) -> Text { "{@trips.with_noun("trip", "trips")} down the slide" }

// One of a portrait's two pictures, with the words under it.
pub data Print { title: Text, caption: Text, forces: Forces, mood: Mood, backdrop: Text }

// The prints, from left to right.
pub fn Portrait.prints(self) -> List<Print> {
  claim result.size == 2 and result[0].title == "Before" and result[1].title == "After"

  // Read aloud, the words under each print are true of the hair in it.
  claim every print in result {
    if print.title == "Before" {
      print.caption == "the slide" and print.forces == Forces {}
    } else {
      print.caption == @caption() and identical(print.forces.charge, F64(@trips))
    }
  }

  [
    Print {
      title: "Before",
      caption: "the slide",
      forces: Forces {},
      mood: :smiling,
      backdrop: "#c6ecf3",
    },
    Print {
      title: "After",
      caption: @caption(),
      forces: Forces { charge: F64(@trips) },
      mood: :amazed,
      backdrop: "#e2d6fb",
    },
  ]
}

// The newest portraits, newest first.
pub data Album { portraits: List<Portrait> = [] } where portraits.size <= album_size

Portrait is Json
Album is Json

pub fn Album.add(edit self, newest: Portrait) {
  // It comes first, and only once. The others keep their order, and only the oldest is dropped.
  spec others = (old @portraits).filter(other => other != newest)
  claim @portraits == [newest] + others[..min(others.size, 5)]

  var kept = [newest] + @portraits.filter(other => other != newest)
  kept.truncate(album_size)
  @portraits = kept
}

// A square view of the head and shoulders that takes in all of these strands.
pub fn frame_round(paths: [List<Point>]) -> Camera {
  var low = point(-170.0, -150.0), high = point(170.0, 180.0)
  for path in paths {
    for at in path {
      low = low.min(at)
      high = high.max(at)
    }
  }

  // Any spare room goes above the head.
  span = (high - low).max_abs_component() + 60.0
  Camera { center: point((low.x + high.x) / 2.0, high.y + 30.0 - span / 2.0), span }
}
