// The dialog in which the quilter makes up a remnant.
import browser
import graphics
import widgets/toasts
import ../rules/bag { Scrap }
import ../rules/fabric { Dye, Fabric, Print, lightest }
import ../rules/rect { Rect }
import ../rules/remnants { story }
import ../scene/picture
import ./modal { Modal }
import ./stage
import ./studio

// The last remnant is kept, so that it's easy to make another like it.
var made = Scrap {
  fabric: Fabric { print: :daisies, dye: :teal, accent: :rose, tone: 2 },
  cloth: Rect { width: 36, height: 22 },
}

fn put_in_bag() {
  added = studio.add_remnant(@made)
  toasts.show("In goes a piece of {story(added.fabric)}.", duration: 3s)
}

pub view RemnantMaker(on.close) {
  <Modal label="Make up a remnant" on.close={on.close()}>
    <form
      on.submit={
        put_in_bag()
        on.close()
      }
    >
      <h2>"Make up a remnant"</h2>
      <Preview/>
      <div class="fields">
        <label>
          "Print"
          <select value={edit @made.fabric.print}>
            for choice in Print.all { <option value={choice.name}>{choice.label}</option> }
          </select>
        </label>
        <DyeField label="Dye" dye={edit @made.fabric.dye}/>
        <DyeField label="Accent" dye={edit @made.fabric.accent}/>
        <label>
          "Dark to light"
          <input type="range" min="0" max={lightest} value={edit @made.fabric.tone}/>
        </label>
        <label>
          "Length" <input type="range" min="10" max="44" value={edit @made.cloth.width}/>
        </label>
        <label>
          "Breadth" <input type="range" min="4" max="30" value={edit @made.cloth.height}/>
        </label>
      </div>
      <footer>
        <button
          type="button"
          on.click={
            studio.add_armful()
            on.close()
          }
        >
          "Add an armful at random"
        </button>
        <button class="primary">"Put it in the bag"</button>
      </footer>
    </form>
  </Modal>
}

view DyeField(label: Str, edit dye: Dye) {
  <label>
    {label}
    <select value={edit @dye}>
      for choice in Dye.all { <option value={choice.name}>{choice.name}</option> }
    </select>
  </label>
}

view Preview() {
  var screen: HTMLCanvasElement? = none

  task draw {
    run while stage.has_gpu == true and @screen is some(canvas)

    loop {
      _ = await Window.next_frame()
      graphics.resize_to_display(canvas)
      picture.draw_remnant(canvas, @made)
    }
  }

  <canvas
    class="preview"
    role="img"
    aria-label="The remnant, {@made.cloth.width} by {@made.cloth.height} cm"
    on.mount={@screen = element}
  ></canvas>
}
