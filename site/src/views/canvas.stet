// A canvas that stays sharp at any size, and is painted again whenever its scene changes.
import browser
import ../art/pen { Extent, Pen }

pub data Surface { pen: Pen, extent: Extent }

// How many of the screen's pixels there are across a CSS pixel. Zooming changes it, and so does
// moving the window to another screen.
var density = window.device_pixel_ratio

task follow_density {
  loop {
    _ = await window.match_media("(resolution: {@density}dppx)").next_change()
    @density = window.device_pixel_ratio
  }
}

pub view Canvas<T: Equal + Owned + Copy>(scene: T, on.paint: Surface, ...canvas) {
  var mounted: HTMLCanvasElement? = none
  var extent = Extent { width: 0.0, height: 0.0 }

  // A browser that has reset its graphics, as after a GPU crash, gives the canvas back blank.
  var resets = 0

  fn watch(element: HTMLCanvasElement) {
    @mounted = element
    element.on_contextrestored(_ => @resets += 1)
    ResizeObserver(_ => {
      @extent = Extent { width: F64(element.client_width), height: F64(element.client_height) }
    }).observe(element)
  }

  task repaint {
    run while @extent.width > 0.0
    restart on scene, @extent, @density, @resets

    element = @mounted else return
    pen = element.get_context("2d") else return

    // Setting the size also wipes the canvas.
    element.width = (@extent.width * @density).round().to_int_clamped()
    element.height = (@extent.height * @density).round().to_int_clamped()
    pen.scale(@density, @density)
    on.paint(Surface { pen, extent: @extent })
  }

  <canvas on.mount={watch(element)} ...></canvas>
}
