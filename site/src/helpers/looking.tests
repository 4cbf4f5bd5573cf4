// Looks at the picture, in the usual window.
import shading { Vec2, direction, sqrt }
import test_tabs { BrowserTab, TestColor, css, wait }
import ../rules/species { Species }
import ./driving { open_page, pixels_per_unit }

pub fn open_and_look() -> BrowserTab {
  tab = open_page(has_gpu: true)
  look(tab)
  tab
}

// Drawing is slow in a test, so it's only turned on for the frames that are looked at.
pub fn look(tab: BrowserTab) {
  tab.set_gpu_drawing(true)
  wait(35ms)
  tab.set_gpu_drawing(false)
}

pub fn look_after(tab: BrowserTab, seconds: Int) {
  tab.set_frame_rate(5)
  wait(1s * seconds - 400ms)
  tab.set_frame_rate(60)
  wait(365ms)
  look(tab)
}

pub fn colors_at(tab: BrowserTab, places: [Vec2]) -> List<TestColor> {
  places.map(at => at.to_f64() * pixels_per_unit).map(it => tab.color_at(css("canvas"), it.x, it.y))
}

// Twelve points that are spread over a circle.
pub fn points_round(center: Vec2, radius: F32) -> List<Vec2> {
  List.filled_by(12, k => center + direction(F32(k) * 2.4) * (radius * sqrt(F32(k) / 11)))
}

pub fn looks_like(color: TestColor, species: Species) -> Bool {
  (r, g, b) = (Int(color.r), Int(color.g), Int(color.b))
  match species {
    :lime => g > 110 and g > r + 20 and r > b + 20
    :amber => r > 120 and r > g > r * 2 / 3 and g > b + 55
    :rose => r > 120 and r > b + 50 and b > g
    :violet => b > 120 and b > r + 20 and r > g + 15
    :azure => b > 110 and g > r + 45
  }
}

pub fn is_rust(color: TestColor) -> Bool {
  (r, g, b) = (Int(color.r), Int(color.g), Int(color.b))
  r > 100 and r * 2 > g * 3 and g > b
}

pub fn is_fungus(color: TestColor) -> Bool { color.r > 180 and color.g > 175 and color.b > 160 }

pub fn is_gray(color: TestColor) -> Bool { color.r > 65 and Int(color.b) * 10 > Int(color.r) * 7 }

pub fn brightness(color: TestColor) -> Int { Int(color.r) + Int(color.g) + Int(color.b) }
