import browser

// A grid scrolls itself into view as it takes the focus, so the second half of a double click could
// land on another row. This gives it the focus first, without scrolling.
pub view SteadyGrid(children: view()) {
  fn hold_still(wrapper: HTMLElement) {
    wrapper.on_pointerdown(_ => focus_grid(wrapper), capture: true)
  }

  <div on.mount={hold_still(element)}>children()</div>
}

fn focus_grid(wrapper: HTMLElement) {
  if wrapper.contains(document.active_element) { return }
  if wrapper.query_selector("[role=grid]") is some(grid) { grid.focus(prevent_scroll: true) }
}
