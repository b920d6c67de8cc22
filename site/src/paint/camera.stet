import ../rules/physics { yard_half_width }
import ../rules/vector { Vector, xy }

// This much of the yard is always in view, whatever the shape of the canvas.
const least_width = 820.0
const least_height = 850.0
const least_ground = 45.0

// How the yard maps onto a canvas. `origin` is the pixel where the trunk meets the ground.
pub data Camera { size: Vector, scale: F64, origin: Vector }

// A canvas that's too narrow for the whole yard slides along to keep `focus` in view.
pub fn Camera.new(size: Vector, focus: F64) -> Camera {
  scale = max(min(size.x / least_width, size.y / least_height), 0.01)
  hidden = max(yard_half_width + 30.0 - size.x / scale / 2.0, 0.0)
  slide = hidden * (focus / (yard_half_width - 40.0)).powi(3)
  ground = least_ground + (size.y / scale - least_height) * 0.25
  Camera { size, scale, origin: xy(size.x / 2.0 - slide * scale, size.y - ground * scale) }
}

pub fn Camera.to_yard(self, pixel: Vector) -> Vector { (pixel - @origin) / @scale }
pub fn Camera.to_pixel(self, point: Vector) -> Vector { @origin + point * @scale }

pub fn Camera.top_left(self) -> Vector { @to_yard(Vector {}) }
pub fn Camera.bottom_right(self) -> Vector { @to_yard(@size) }

expect Camera(xy(1700.0, 850.0), 400.0).to_pixel(xy(100.0, -100.0)) == xy(950.0, 705.0)
expect Camera(xy(850.0, 425.0), 0.0).to_yard(xy(475.0, 402.5)) == xy(100.0, 0.0)

type Stand = Int where -500 <= it <= 500

test "a phone always has the kid in view" (stand: Stand) {
  expect 12.0 < Camera(xy(390.0, 600.0), F64(stand)).to_pixel(xy(F64(stand), 0.0)).x < 378.0
}
