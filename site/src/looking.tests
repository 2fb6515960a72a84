// Helps a test to open the page with a GPU, and look at places in the world.
import shading { Vec2, vec2 }
import test_tabs { BrowserTab, TestColor, css, open_blank_tab, wait }
import ./camera { Camera }

// `camera` is the test's own, and is moved as the page's should be.
pub data Viewer { tab: BrowserTab, camera: Camera }

pub fn Viewer.new() -> Viewer {
  tab = open_blank_tab()
  tab.add_gpu()
  tab.set_frame_rate(4)
  tab.visit("/")
  viewer = Viewer { tab, camera: Camera() }
  viewer.draw()
  viewer
}

// A test's GPU is slow, so it only draws when asked to.
pub fn Viewer.draw(self) {
  @tab.set_gpu_drawing(true)
  wait(500ms)
  @tab.set_gpu_drawing(false)
}

pub fn Viewer.color_at(self, point: Vec2) -> TestColor {
  pixel = @camera.pixel_of(point)
  @tab.color_at(css("canvas"), F64(pixel.x), F64(pixel.y))
}

pub fn is_water(color: TestColor) -> Bool { color.b > color.r + 30 and color.g > color.r + 20 }

pub fn is_grass(color: TestColor) -> Bool {
  color.g > color.b + 30 and color.g > color.r - 36 and color.b < 110
}

pub fn is_red(color: TestColor) -> Bool { color.r > color.g + 40 and color.r > color.b + 40 }
