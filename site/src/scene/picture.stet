// Draws the world, from the floor upward.
import browser
import gpu
import graphics { Frame }
import shading { Camera2d }
import ../world { World }
import ./patchwork { Patch }

pub fn draw(canvas: HTMLCanvasElement, shown: World, camera: Camera2d) {
  frame = Frame.new(canvas)
  blur = camera.size.y / F32(frame.height)
  frame.render_to_screen(shading.gray(0.5), (edit pass) => {
    pass.camera = camera
    pass.draw_quads(
      gpu.Buffer.of(shown.quilter.quilt.pieces.map(Patch.new)),
      :alpha,
      patch => patch.quad(blur),
      (pixel, patch) => patch.color_at(pixel.position_2d(), blur),
    )
  })
}
