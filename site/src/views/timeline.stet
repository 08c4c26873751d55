// The day from left to right, with a row for each photographer and each block.
import icons { Icon }
import widgets/menus { Menu, MenuItem }
import ../rules/block_edits { Kind }
import ../rules/blocks { Shooter }
import ../state/editing
import ../state/planning
import ./block_row { BlockRow }
import ./crew_lane { CrewLane }
import ./sky { Backdrop, Sky }

pub view Timeline() {
  // The rows go by the times that are saved, so that they hold still during a drag.
  live order = planning.saved_day.blocks.sorted_by(block => block.start).map(block => block.id)

  <div class="timeline">
    <div class="top" id="day-track"><Sky scale={planning.scale} sunset={planning.sunset}/></div>
    <div class="rows">
      <Backdrop scale={planning.scale} sunset={planning.sunset}/>
      for shooter in Shooter.all key shooter {
        <CrewLane shooter={shooter} scale={planning.scale}/>
      }
      for id in @order key id {
        block = planning.day.blocks.first_where(block => block.id == id) else continue
        <BlockRow block={block} scale={planning.scale}/>
      }
    </div>
  </div>
  <footer>
    <p>
      "Drag a block to move it, or click it for its details. Pull the Delay tab to make it run late."
    </p>
    <AddBlockMenu/>
  </footer>
}

view AddBlockMenu() {
  <Menu class="small">
    view label() { <Icon name={icons.plus}/>"Add a block" }
    for kind in Kind.all key kind {
      <MenuItem aria-label="New block: {kind.label}" on.click={editing.add_block(kind)}>
        <span class="kind">{kind.label}<small>{kind.hint}</small></span>
      </MenuItem>
    }
  </Menu>
}
