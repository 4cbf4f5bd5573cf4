fn lens_of(width: F64, height: F64) -> Lens {
  var lens = Lens()
  lens.resize(width, height)
  lens
}

test "at first the whole land fits, in the middle of a window of any shape" {
  (width, height) = each((960.0, 660.0), (390.0, 700.0), (2000.0, 500.0))
  camera = lens_of(width, height).camera()
  expect (camera.top_left + camera.size / 2 - land.size / 2).length() < 0.01
  expect min(camera.size.x - 192, camera.size.y - 132).abs() < 0.01
  expect F64(camera.size.x / camera.size.y).is_near(width / height, 0.001)
}

test "zooming in keeps the same place under the pointer" {
  var lens = lens_of(960.0, 660.0)
  lens.follow(Motion { x: 700.0, y: 200.0, scale: 4.0 })
  expect (lens.land_at(700.0, 200.0) - vec2(140, 40)).length() < 0.01
  expect lens.camera().size.x.is_near(48, 0.01)
}

test "the keys keep their aim as they zoom, until the whole land is in view" {
  var lens = lens_of(960.0, 660.0)
  lens.steer(lens.about_middle(2.0))
  lens.steer(Motion { x: 0.0, y: 0.0, dx: 900.0, dy: -600.0 })
  expect (lens.middle() - vec2(6, 126)).length() < 0.01

  lens.steer(lens.about_middle(100.0))
  expect (lens.middle() - vec2(6, 126)).length() < 0.01 and lens.zoom.scale == most_zoom

  lens.steer(lens.about_middle(0.0))
  expect lens == lens_of(960.0, 660.0)
}
