// The day from left to right, with a row for each photographer and each block.
import ../rules/blocks { Shooter }
import ../state/planning
import ./block_row { BlockRow }
import ./crew_lane { CrewLane }
import ./sky { Backdrop, Sky }

pub view Timeline() {
  // The rows go by the times that are saved, so that they hold still during a drag.
  live order = planning.saved_day.blocks.sorted_by(block => block.start).map(block => block.id)

  <div class="timeline">
    <div class="top" id="day-track"><Sky scale={planning.scale} sunset={planning.sunset}/></div>
    <div class="rows">
      <Backdrop scale={planning.scale} sunset={planning.sunset}/>
      for shooter in Shooter.all key shooter {
        <CrewLane shooter={shooter} scale={planning.scale}/>
      }
      for id in @order key id {
        block = planning.day.blocks.first_where(block => block.id == id) else continue
        <BlockRow block={block} scale={planning.scale}/>
      }
    </div>
  </div>
}
