// Everything that the day falls short in, under headings.
import icons { Icon }
import ../rules/wording { Heading }
import ../state/planning

pub view FindingList() {
  <section class="findings" aria-label="How the day holds up" aria-live="polite">
    if planning.sections.is_empty() { <AllClear/> }
    for section in planning.sections {
      heading = section.heading
      <div data-heading={heading} data-severity={section.severity}>
        <h3><HeadingIcon heading={heading}/>"{heading.label} ({section.lines.size})"</h3>
        <ul>
          for i, line in section.lines key i { <li>{line}</li> }
        </ul>
      </div>
    }
  </section>
}

view AllClear() {
  <div class="all-clear" data-severity="fine">
    <Icon name={icons.circle_check}/>
    <h3>"Everything fits"</h3>
    <p>"Nothing is left out, nothing loses its daylight, and it’s all within the hours booked."</p>
  </div>
}

pub view HeadingIcon(heading: Heading) {
  match heading {
    :required_dropped => <Icon name={icons.triangle_alert}/>
    :daylight => <Icon name={icons.moon}/>
    :time => <Icon name={icons.hourglass}/>
    :empty_groups => <Icon name={icons.users}/>
    :optional_dropped => <Icon name={icons.circle_minus}/>
  }
}
