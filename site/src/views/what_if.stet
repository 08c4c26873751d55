// Asks what would happen if one block ran late.
import ../rules/blocks { BlockId }
import ../rules/clock
import ../rules/findings { Severity }
import ../rules/margins { delay_step, longest_delay, margins }
import ../state/planning

pub view WhatIf() {
  delay = planning.delay else return

  <section class="what-if" aria-label="What if">
    <h2>
      "What if "
      <select
        aria-label="Block that runs late"
        value={Int(delay.block)}
        on.change={planning.set_delay(BlockId(value), delay.minutes)}
      >
        for block in planning.saved_day.blocks.sorted_by(block => block.start) {
          <option value={Int(block.id)}>{block.title}</option>
        }
      </select>
      <span>"runs " <output>{clock.show_length(delay.minutes)}</output> " late?"</span>
    </h2>
    <input
      type="range"
      aria-label="Minutes late"
      min="0"
      max={longest_delay}
      step={delay_step}
      value={Int(delay.minutes)}
      on.input={planning.set_delay(delay.block, value)}
    />
    <Margins block={delay.block}/>
  </section>
}

table what_begins(harm: Severity) -> Str {
  :fine    => "the delay costs nothing"
  :minor   => "optional pictures start to suffer"
  :warning => "daylight or time runs short"
  :serious => "something required drops out"
}

// Colors the slider's track by what each delay would cost, and says where each color begins.
view Margins(block: BlockId) {
  live steps = margins(planning.saved_day, block)

  <div class="strip" aria-hidden="true">
    for step in @steps { <i data-severity={step.harm}></i> }
  </div>
  <ul class="thresholds">
    for i, step in @steps key step.minutes {
      if @steps[..i].any(sooner => Int(sooner.harm) >= Int(step.harm)) or step.harm == :fine {
        continue
      }
      <li data-severity={step.harm}>
        "At " <b>{clock.show_length(step.minutes)}</b> ", {what_begins(step.harm)}"
      </li>
    }
    if @steps.all(step => step.harm == :fine) {
      <li data-severity="fine">
        "Even at " <b>{clock.show_length(longest_delay)}</b> ", {what_begins(:fine)}"
      </li>
    }
  </ul>
}
