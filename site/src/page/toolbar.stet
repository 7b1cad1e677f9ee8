// The controls along the top of the page.
import icons { Icon }
import ../choices { Pace }
import ../rules/block { Style }
import ./new_quilt { NewQuilt }
import ./remnant_maker { RemnantMaker }
import ./studio
import ./tools { Tool }

pub var tool = Tool.patch
pub var style = Style.log_cabin
pub var pace = Pace.steady

pub fn pick(choice: Tool) { @tool = choice }

pub fn pause() { @pace = :paused }

pub view Toolbar() {
  var is_making_remnant = false
  var is_starting_over = false

  <header class="toolbar">
    <h1>"Quilt " <em>"from the"</em> " Scrap Bag"</h1>
    <div class="segmented" role="group" aria-label="Tool">
      <ToolButton choice={:patch}><Icon name={icons.square_plus}/></ToolButton>
      <ToolButton choice={:light}><Icon name={icons.sun}/></ToolButton>
      <ToolButton choice={:dark}><Icon name={icons.moon}/></ToolButton>
      <ToolButton choice={:rub_out}><Icon name={icons.eraser}/></ToolButton>
      <ToolButton choice={:unpick}><Icon name={icons.scissors_line_dashed}/></ToolButton>
    </div>
    <select
      aria-label="Kind of block"
      data-tip="The kind of block that your next patch starts"
      value={edit @style}
    >
      for choice in Style.all { <option value={choice.name}>{choice.label}</option> }
    </select>
    <div class="segmented" role="group" aria-label="Pace">
      <PaceButton choice={:paused}><Icon name={icons.pause}/></PaceButton>
      <PaceButton choice={:slow}><Icon name={icons.snail}/></PaceButton>
      <PaceButton choice={:steady}><Icon name={icons.play}/></PaceButton>
      <PaceButton choice={:fast}><Icon name={icons.rabbit}/></PaceButton>
    </div>
    <label data-tip="Tap patches and fill the bag for me. Begin another quilt, unless this one is mine">
      <input
        type="checkbox"
        role="switch"
        checked={studio.current.is_unattended}
        on.change={studio.set_unattended(checked)}
      />
      "By itself"
    </label>
    <button on.click={@is_making_remnant = true}><Icon name={icons.shirt}/>"Add cloth"</button>
    <button class="primary" on.click={@is_starting_over = true}>"New quilt"</button>
  </header>
  if @is_starting_over { <NewQuilt on.close={@is_starting_over = false}/> }
  if @is_making_remnant { <RemnantMaker on.close={@is_making_remnant = false}/> }
}

view ToolButton(choice: Tool, children: view()) {
  <button
    aria-label={choice.label}
    aria-pressed={@tool == choice}
    data-tip={choice.tip}
    data-tip-keys={choice.shortcut.upper_ascii()}
    on.click={pick(choice)}
  >
    children()
    <span class="roomy">{choice.label}</span>
  </button>
}

view PaceButton(choice: Pace, children: view()) {
  <button
    aria-label={choice.label}
    aria-pressed={@pace == choice}
    data-tip={choice.label}
    on.click={@pace = choice}
  >
    children()
  </button>
}
