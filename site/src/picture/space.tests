import ../rules/helpers { at }
import ../rules/sketch { build }

test "the house is centered, and a pixel belongs to the square that's drawn on it" {
  camera = Camera(build("#...# #ppp#", []).plan, 1000.0, 480.0)
  expect camera.scale.is_near(100.0, 0.001)
  expect camera.spot_at(each(451.0, 549.0), each(191.0, 289.0)) == at(2, 0)
  expect camera.spot_at(449.0, 291.0) == at(1, 1)
}

test "a drawing that's turned for a direction has its bottom facing that way" {
  way = Direction.all[each(0..4)]

  // The canvas turns clockwise, which takes the point (0, 1) to (-sin, cos).
  expect (-angle_of(way).sin()).is_near(F64(way.dx), 0.001)
  expect angle_of(way).cos().is_near(F64(way.dy), 0.001)
}
