// The cicadas that are above ground. There may be thousands, so they're painted on a canvas.
import browser
import ./flight { Speck }
import ./playback
import ./score
import ./summers { Summer }

pub view Swarms(summer: Summer) {
  <canvas aria-hidden="true" on.mount={await animate(element, summer)}></canvas>
}

fn animate(canvas: HTMLCanvasElement, summer: Summer) {
  pen = canvas.get_context("2d") else return
  specks = flight.specks(summer)
  is_still = Window.matches_media("(prefers-reduced-motion: reduce)")
  start = await Window.next_frame()
  loop {
    seconds = (await Window.next_frame() - start) / 1000.0
    progress = if playback.is_playing and not is_still {
      seconds / score.seconds(summer)
    } else {
      1.0
    }

    clear(canvas, pen)
    paint(canvas, pen, specks, progress, if is_still { 0.0 } else { seconds })
  }
}

fn clear(canvas: HTMLCanvasElement, pen: CanvasRenderingContext2D) {
  width = (F64(canvas.client_width) * window.device_pixel_ratio).to_int_clamped(1)
  height = (F64(canvas.client_height) * window.device_pixel_ratio).to_int_clamped(1)
  if canvas.width != width { canvas.width = width }
  if canvas.height != height { canvas.height = height }
  pen.clear_rect(0, 0, width, height)
}

fn paint(
  canvas: HTMLCanvasElement,
  pen: CanvasRenderingContext2D,
  specks: [Speck],
  progress: F64,
  seconds: F64,
) {
  (width, height) = (F64(canvas.width), F64(canvas.height))
  size = (width * height).sqrt() / 260.0
  places = specks.filter_map(it => it.place(progress, seconds))

  pen.fill_style = "#fff6dc80"
  for number, (x, y) in places {
    wingspan = size * (2.2 + 0.9 * (22.0 * seconds + F64(number)).sin())
    pen.fill_rect(x * width - wingspan / 2.0, y * height, wingspan, size * 0.6)
  }

  pen.fill_style = "#ffc845"
  for (x, y) in places {
    pen.fill_rect(x * width - size * 0.4, y * height, size * 0.8, size * 1.4)
  }
}
