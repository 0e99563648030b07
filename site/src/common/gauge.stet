// A bar that shows how full a logger is.

// `extra` is what's being considered, and is drawn hatched. If that doesn't fit, the bar rescales,
// and a line marks the capacity.
pub view Gauge(load: Int, capacity: Int, extra: Int = 0) {
  live scale = max(capacity, load + extra)

  <div
    class="gauge"
    role="img"
    aria-label="{load.with_commas()} of {capacity.with_commas()} samples/s in use"
  >
    <div class="recorded" style.width="{percent(load, @scale)}%"></div>
    if extra > 0 {
      <div
        class="extra"
        class.over={@scale > capacity}
        style.width="{percent(extra, @scale)}%"
      ></div>
    }
    if @scale > capacity {
      <div class="limit" style.left="{percent(capacity, @scale)}%"></div>
    }
  </div>
}

pub fn percent(part: Int, whole: Int) -> F64 { F64(part * 1_000 / max(whole, 1)) / 10.0 }
