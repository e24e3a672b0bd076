// Slides elements from where they were to where they are now, even if they've been drawn afresh
// under another parent. Each is known by its `data-glide` attribute.
import browser
import ./shapes { Point }

pub fn measure() -> Map<Text, Point> {
  var places = Map<Text, Point>()
  for element in document.query_selector_all("[data-glide]") {
    places[name_of(element)] = place_of(element)
  }

  places
}

pub fn slide_from(places: Map<Text, Point>) {
  if Window.matches_media("(prefers-reduced-motion: reduce)") { return }

  // Measuring between one animation and the next would make the browser lay the page out each time.
  places_now = measure()
  for element in document.query_selector_all("[data-glide]") {
    before = places.get(name_of(element)) else continue
    now = places_now.get(name_of(element)) else continue
    offset = "translate({before.x - now.x}px, {before.y - now.y}px)"
    frames = [Keyframe(transform: offset), Keyframe(transform: "none")]
    _ = element.animate(frames, duration: 700, easing: "ease-in-out")
  }
}

fn name_of(element: browser.Element) -> Text { element.get_attribute("data-glide") else "" }

fn place_of(element: browser.Element) -> Point {
  box = element.get_bounding_client_rect()
  Point { x: box.x, y: box.y }
}
