// The dialog that strips the bed and starts again.
import ../choices { Setup, Supply }
import ../rules/remnants { Palette }
import ../rules/sketch { Design }
import ./modal { Modal }
import ./studio

var setup = Setup { palette: :farmhouse, design: :blank }

pub view NewQuilt(on.close) {
  <Modal label="A new quilt" on.close={on.close()}>
    <form
      on.submit={
        studio.start_over(@setup)
        on.close()
      }
    >
      <h2>"A new quilt"</h2>
      <p>
        "This clears the bed and the bag. Nothing is sewn until you tap a starting patch, so take your time with the brushes."
      </p>
      <label>
        "Sketch"
        <select value={edit @setup.design}>
          for choice in Design.all { <option value={choice.name}>{choice.label}</option> }
        </select>
      </label>
      <label>
        "Colors"
        <select value={edit @setup.palette}>
          for choice in Palette.all { <option value={choice.name}>{choice.label}</option> }
        </select>
      </label>
      <label>
        "Cloth in the bag"
        <select value={edit @setup.supply}>
          for choice in Supply.all { <option value={choice.name}>{choice.label}</option> }
        </select>
      </label>
      <footer>
        <button type="button" on.click={on.close()}>"Keep this one"</button>
        <button class="primary">"Strip the bed"</button>
      </footer>
    </form>
  </Modal>
}
