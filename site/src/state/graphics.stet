// A browser may restart its graphics under an open page. It then gives every canvas back blank and
// with its pen reset, so whatever paints one has to start again when `restorations` changes.
import browser

pub var restorations = 0

task listen {
  // The event doesn't bubble, so it's caught on its way down to the canvas.
  window.on_contextrestored(_ => @restorations += 1, capture: true)
}
