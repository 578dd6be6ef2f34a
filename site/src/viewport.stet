// The part of the page that the player can see. This is a port so that tests can do without layout.
import browser

// Both are about the sign's three rows, with their arrows' places.
pub port Viewport {
  shows_rows() -> Bool
  bring_rows_into_view()
}

pub data BrowserViewport {}

pub BrowserViewport is Viewport {
  fn shows_rows(self) -> Bool { is_visible(rows()) }

  // If the page is zoomed in too far for the board's face, the rows alone may still fit.
  fn bring_rows_into_view(self) {
    face = document.element("#stage rect.face")
    face.scroll_into_view(block: :nearest, inline: :nearest, behavior: :instant)
    if not is_visible(rows()) {
      rows().scroll_into_view(block: :center, inline: :center, behavior: :instant)
    }
  }
}

fn rows() -> Element { document.element("#stage rect.rows") }

// Unlike the window, the visual viewport leaves out scroll bars, and what a pinch has zoomed past.
fn is_visible(element: Element) -> Bool {
  box = element.get_bounding_client_rect()
  seen = window.visual_viewport else panic("a page that's showing has a viewport")
  box.left >= seen.offset_left
    and box.top >= seen.offset_top
    and box.right <= seen.offset_left + seen.width
    and box.bottom <= seen.offset_top + seen.height
}
