import shading { vec2 }
import test_tabs { open_tab }
import ./looking { Viewer, is_grass, is_red, is_tie, is_water, is_white }

import ./rules/dispatcher { Spot }
import ./rules/plan { main_line }

with test_tabs

test "a browser with no GPU is told so" {
  expect open_tab("/").is_visible("This page needs WebGPU.")
}

test "the land is drawn where the survey takes it to be" {
  set_time_limit(2m)
  var viewer = Viewer()
  viewer.look_at(vec2(30, 5), 12)
  viewer.draw()
  expect is_water(viewer.color_at(vec2(-8, 18))) and is_water(viewer.color_at(vec2(66.5, 0)))
  expect is_grass(viewer.color_at(vec2(30, -12)))
  expect is_red(viewer.color_at(vec2(39, 18)))
}

test "track has ties and two rails as far as it's laid, and is dashed beyond that" {
  set_time_limit(2m)
  var viewer = Viewer()
  end = viewer.twin.railway.stock.laid(main_line)
  laid = viewer.twin.railway.plan.pose_on(Spot { line: main_line, index: end - 9 }, 0.375)
  planned = viewer.twin.railway.plan.pose_on(Spot { line: main_line, index: end + 6 }, 0.5)
  viewer.look_at(laid.at, 90)
  viewer.draw()
  expect is_tie(viewer.color_at(laid.at)) and is_grass(viewer.color_at(laid.offset(0, 0.8)))
  expect is_white(viewer.color_at(laid.offset(0, 0.18)))
    and is_white(viewer.color_at(laid.offset(0, -0.18)))

  viewer.look_at(planned.at, 90)
  viewer.draw()
  expect is_white(viewer.color_at(planned.at)) and is_grass(viewer.color_at(planned.offset(0.5, 0)))
}
