import test_tabs { BrowserTab, css }
import ./rules/gardens { Post }

pub fn point_at(tab: BrowserTab, post: Post) { tab.point_at(css("#map"), post.x, post.y) }

// Drags through the posts, and keeps the button down.
pub fn hold(tab: BrowserTab, posts: [Post]) {
  point_at(tab, posts[0])
  tab.pointer_down()
  for post in posts[1..] { point_at(tab, post) }
}

pub fn draw(tab: BrowserTab, posts: [Post]) {
  hold(tab, posts)
  tab.pointer_up()
}

pub fn click_at(tab: BrowserTab, x: F64, y: F64) {
  tab.point_at(css("#map"), x, y)
  tab.pointer_down()
  tab.pointer_up()
}

// The meters that the thick reel and the thin one say that they have left.
pub fn reels(tab: BrowserTab) -> List<Int> {
  tab.texts(css(".reel small")).filter_map(text => text.cut(' ').0.to_int())
}

pub fn advice(tab: BrowserTab) -> Text { tab.texts(css("#advice")).join("") }
