// Decides which part of the scene is in view. A wider or taller window sees more around it.
import ./course { Course, left_edge }

pub data Frame { left: F64, top: F64, width: F64, height: F64 }
pub Frame is vector

pub fn whole_sign(course: Course) -> Frame {
  left = left_edge - 200.0
  Frame { left, top: -560.0, width: course.star().x + 310.0 - left, height: 1360.0 }
}

pub fn Frame.view_box(self) -> Text {
  [@left, @top, @width, @height].map(number => number.to_fixed(1)).join(" ")
}
