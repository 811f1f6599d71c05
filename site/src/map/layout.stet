// On an upright phone the map is flipped across its diagonal, so that its long side runs down the
// screen.
import ../rules/gardens
import ../rules/geometry { Point }

// These have to agree with phone.css, whose heading lists all that does.
const narrow = "(max-width: 640px)"
const sideways = "(min-width: 560px) and (max-width: 1050px) and (max-height: 500px)"
const flip = "matrix(0 1 1 0 0 0)"

pub var is_flipped = is_upright_phone()

pub live size = on_screen(Point { x: gardens.width, y: gardens.height })
pub live transform = if @is_flipped { flip } else { "" }

task follow_window {
  loop {
    await Window.wait_for(["resize"])
    @is_flipped = is_upright_phone()
  }
}

fn is_upright_phone() -> Bool {
  Window.matches_media(narrow) and not Window.matches_media(sideways)
}

// Flipping twice changes nothing, so this also takes a point of the screen back to the map.
pub fn on_screen(point: Point) -> Point {
  if @is_flipped { Point { x: point.y, y: point.x } } else { point }
}

// The point of the map that one of its own events happened at.
pub fn point_under(event: PointerEvent) -> Point {
  scale = @size.x / event.width
  on_screen(Point { x: event.x * scale, y: event.y * scale })
}

// Draws its children around a point of the map, and always the right way up.
pub view At(point: Point, children: view()) {
  <g transform="translate({point.x} {point.y}) {@transform}">children()</g>
}

// The `d` of a path that follows these walkways.
pub fn path_along(walkways: [gardens.Walkway]) -> Text {
  walkways.map(way => "M{coordinates(way.from)}L{coordinates(way.to)}").join("")
}

fn coordinates(post: gardens.Post) -> Text { "{post.x.to_fixed(0)} {post.y.to_fixed(0)}" }
