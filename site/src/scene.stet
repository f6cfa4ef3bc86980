// All that a frame shows. The stage is only repainted when this changes.
import ./camera { Camera }
import ./geometry { Point }
import ./outing { Outing }
import ./style { Style }

pub data Scene {
  size: Point,
  camera: Camera,
  style: Style,
  stroke: List<Point>,
  outing: Outing,
  seconds: F64,

  // This stands for the cut ends, which are too many to compare in each frame.
  falling_seconds: F64,
}
