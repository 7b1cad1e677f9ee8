// The page: it passes input to the world, steps it, and draws it on each frame.
import browser
import gpu
import graphics
import shading { vec2 }
import ./scene/floor_plan { FloorPlan }
import ./scene/picture
import ./world { World }

var screen: HTMLCanvasElement? = none
var has_gpu: Bool? = none
var room = World(1)

// A browser may take its GPU away, as after a long sleep, and then have none for a while.
task find_gpu {
  loop {
    @has_gpu = await gpu.start()
    if @has_gpu == true {
      await gpu.lost()
      @has_gpu = none
    }

    await sleep(2s)
  }
}

task play {
  run while @has_gpu == true and @screen is some(canvas)

  var last_frame = await Window.next_frame()
  loop {
    now = await Window.next_frame()

    // A hidden tab gets no frames, so the gap is limited.
    @room.step(min((now - last_frame) / 1000.0, 0.25))
    last_frame = now
    graphics.resize_to_display(canvas)
    window = vec2(F32(canvas.width), F32(canvas.height))
    @room.bench.plan = FloorPlan.for_window(window)
    picture.draw(canvas, @room, @room.bench.plan.camera(window))
  }
}

fn tap(event: PointerEvent) {
  window = vec2(F32(event.width), F32(event.height))
  camera = FloorPlan.for_window(window).camera(window)
  _ = @room.tap(
    camera.top_left + vec2(F32(event.x), F32(event.y)) / window * camera.size,
    :log_cabin,
  )
}

view Page() {
  <main>
    <canvas
      role="img"
      aria-label="A bed on which a scrap quilt grows. Tap it to start a block."
      on.mount={@screen = element}
      on.pointerdown={tap(event)}
    ></canvas>
    if @has_gpu == false { <p>"This page needs WebGPU."</p> }
  </main>
}
