// Draws the world, from the floor upward.
import browser
import gpu
import graphics { Frame, Grid, RenderPass }
import shading { Camera2d, Quad, Vec2, black, vec2 }
import ../rules/bag { Scrap }
import ../rules/quilt { bed }
import ../rules/sketch { Sketch, columns, rows }
import ../world { World }
import ./cat
import ./chalk
import ./floor_plan { FloorPlan, mat_size }
import ./marks { Mark }
import ./patchwork { Patch }
import ./room
import ./scissors { Scissors }
import ./shapes { center_of, size_of }
import ./swatch { Pose, Swatch }
import ./workplace

pub fn draw(canvas: HTMLCanvasElement, world: World, camera: Camera2d, pointed_out: List<Mark>) {
  frame = Frame.new(canvas)
  (blur, time) = (camera.size.y / F32(frame.height), F32(world.time))
  frame.render_to_screen(black, (edit pass) => {
    pass.camera = camera
    draw_room(edit pass, world.bench.plan, time, blur)
    draw_sketch(edit pass, world.quilter.sketch)
    draw_marks(edit pass, marks.on_bed(world.quilter.waiting, world.bench), blur)
    draw_patchwork(edit pass, world.bench.sewn, world.quilting_done, blur)
    draw_swatches(edit pass, world.bench.loose_cloth(world.quilter.quilt), blur)
    draw_marks(edit pass, marks.on_mat(world.bench) + pointed_out, blur)
    draw_scissors(edit pass, world.bench.scissors, world.bench.plan.mat, blur)
    pass.fill_with_alpha(:multiply, pixel => room.daylight(pixel.position_2d(), time).opaque())
  })
}

// One remnant, lying on the cutting mat.
pub fn draw_remnant(canvas: HTMLCanvasElement, remnant: Scrap) {
  frame = Frame.new(canvas)
  blur = (mat_size.x - 6) / F32(frame.width)
  size = vec2(F32(frame.width), F32(frame.height)) * blur
  frame.render_to_screen(black, (edit pass) => {
    pass.camera = Camera2d { top_left: size / -2, size }
    pass.fill(pixel => workplace.mat(black, pixel.position_2d(), blur))
    draw_swatches(edit pass, [Swatch(remnant, Pose { center: Vec2.zero() })], blur)
  })
}

fn draw_room(edit pass: RenderPass, plan: FloorPlan, time: F32, blur: F32) {
  pass.fill(pixel => {
    at = pixel.position_2d()
    var color = room.floorboards(at, blur)
    color = workplace.mat(color, at - plan.mat, blur)
    color = workplace.bag(color, at - plan.bag, blur)
    color = workplace.basket(color, at - plan.basket, blur)
    color = room.bedstead(color, at, blur)
    color = room.pillows(color, at, blur)
    cat.asleep(color, at - plan.cat, time, blur)
  })
}

fn draw_sketch(edit pass: RenderPass, sketch: Sketch) {
  var shades = Grid.filled(columns, rows, F32(0))
  shades.cells = gpu.Buffer.of(sketch.shades)
  pass.draw_quads(
    gpu.Buffer.of([Quad.rectangle(center_of(bed), size_of(bed), 0)]),
    :alpha,
    quad => quad,
    (pixel, _) => chalk.color_at(shades, pixel.position_2d()),
  )
}

fn draw_patchwork(edit pass: RenderPass, patches: [Patch], quilting_done: F32, blur: F32) {
  buffer = gpu.Buffer.of(patches)
  pass.draw_quads(
    buffer,
    :multiply,
    patch => patch.shadow_quad(),
    (pixel, patch) => patch.shadow_at(pixel.position_2d()),
  )
  pass.draw_quads(
    buffer,
    :alpha,
    patch => patch.quad(blur),
    (pixel, patch) => patch.color_at(pixel.position_2d(), quilting_done, blur),
  )
}

fn draw_swatches(edit pass: RenderPass, swatches: [Swatch], blur: F32) {
  pass.draw_quads(
    gpu.Buffer.of(swatches),
    :premultiplied,
    swatch => swatch.quad(),
    (pixel, swatch) => swatch.color_at(pixel.position_2d(), blur),
  )
}

fn draw_marks(edit pass: RenderPass, outlines: [Mark], blur: F32) {
  pass.draw_quads(
    gpu.Buffer.of(outlines),
    :premultiplied,
    mark => mark.quad(blur),
    (pixel, mark) => mark.color_at(pixel.position_2d(), blur),
  )
}

fn draw_scissors(edit pass: RenderPass, held: Scissors, mat: Vec2, blur: F32) {
  pass.draw_quads(
    gpu.Buffer.of([held]),
    :premultiplied,
    pair => pair.quad(mat),
    (pixel, pair) => pair.color_at(pixel.position_2d() - mat, blur),
  )
}
