// Decides which part of the scene is in view. A wider or taller window sees more around it.
import ./course { Course, left_edge }

pub data Frame { left: F64, top: F64, width: F64, height: F64 }
pub Frame is vector

pub fn whole_sign(course: Course) -> Frame {
  left = left_edge - 200.0
  Frame { left, top: -560.0, width: course.star().x + 310.0 - left, height: 1360.0 }
}

pub fn Frame.view_box(self) -> Text {
  [@left, @top, @width, @height].map(number => number.to_fixed(1)).join(" ")
}

// Frames the spark, with room to see where it's going. A zoom below 1 is partway to the whole sign.
pub fn following(x: F64, zoom: F64, course: Course) -> Frame {
  close_up = Frame { left: x - 180.0, top: -490.0, width: 880.0, height: 730.0 }
  eased = zoom * zoom * (3.0 - 2.0 * zoom)
  whole_sign(course) * (1.0 - eased) + close_up * eased
}

// The spark can go back further than the frame reaches, so the camera cuts to where it's in view,
// and glides the rest of the way.
pub fn cut_toward(spark_x: F64, camera_x: F64) -> F64 {
  camera_x.clamp(spark_x - 120.0, spark_x + 120.0)
}

pub type Side = left | right

// Says which way x is, if it's out of view. The aspect is the stage's width over its height.
pub fn Frame.side_beyond(self, x: F64, aspect: F64) -> Side? {
  from_middle = x - (@left + @width / 2.0)
  if from_middle.abs() <= max(@width, @height * aspect) / 2.0 { return none }
  if from_middle < 0.0 { :left } else { :right }
}
