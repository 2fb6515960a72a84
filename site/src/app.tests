import shading { vec2 }
import test_tabs { open_tab }
import ./looking { Viewer, is_grass, is_red, is_water }

with test_tabs

test "a browser with no GPU is told so" {
  expect open_tab("/").is_visible("This page needs WebGPU.")
}

test "the land is drawn where the survey takes it to be" {
  set_time_limit(2m)
  viewer = Viewer()
  expect is_water(viewer.color_at(vec2(-8, 18))) and is_water(viewer.color_at(vec2(66.5, 0)))
  expect is_grass(viewer.color_at(vec2(30, -12)))
  expect is_red(viewer.color_at(vec2(39, 18)))
}
