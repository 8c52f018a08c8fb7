// The sign that a table has more columns to the right.
import browser
import icons { Icon }

// This covers the right edge of the nearest positioned element, which needs a gap above it.
pub view ScrollSign() {
  <div class="more-to-right"><small>"Scroll for more"<Icon name={icons.arrow_right}/></small></div>
}

// Follows whether a table goes on past the right edge of the box that scrolls it.
pub helper right_edge() {
  var can_scroll = false
  pub live has_more = @can_scroll

  // The table's width changes with its columns, and its box's with the window.
  pub fn watch(box: HTMLElement) {
    observer = ResizeObserver(_ => @can_scroll = can_scroll_right(box))
    observer.observe(box)
    observer.observe(box.query_selector("table") else panic("a data table has one"))
    box.on_scroll(_ => @can_scroll = can_scroll_right(box))
  }
}

// The widths are rounded, so the end can be up to a pixel short.
fn can_scroll_right(box: HTMLElement) -> Bool {
  F64(box.scroll_width - box.client_width) - box.scroll_left > 1.0
}
