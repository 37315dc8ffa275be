// Skip and the dialogs go away when they're clicked. This covers the spot for a moment, so that the
// second half of a double click doesn't land on the lane or the controls beneath.

const double_click_time = 500ms

var spot: (F64, F64)? = none

pub action raise(click: PointerEvent) {
  restart if running

  @spot = (click.client_x, click.client_y)
  await sleep(double_click_time)
  @spot = none
}

pub view Shield() {
  (x, y) = @spot else return

  <div style.left="{x}px" style.top="{y}px"></div>
}
