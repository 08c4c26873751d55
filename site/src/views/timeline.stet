// The day from left to right, with a row for each block.
import ../rules/blocks { Shooter }
import ../rules/scale { scale_for }
import ../state/planning
import ./block_row { BlockRow }
import ./crew_lane { CrewLane }
import ./sky { Backdrop, Sky }

pub view Timeline() {
  live scale = scale_for(planning.day)

  <div class="timeline">
    <div class="top"><Sky scale={@scale} sunset={planning.sunset}/></div>
    <div class="rows">
      <Backdrop scale={@scale} sunset={planning.sunset}/>
      for shooter in Shooter.all key shooter { <CrewLane shooter={shooter} scale={@scale}/> }
      for block in planning.day.blocks.sorted_by(block => block.start) {
        <BlockRow block={block} scale={@scale}/>
      }
    </div>
  </div>
}
