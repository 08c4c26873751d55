# Wedding Day Shot Timeline

A planner for a wedding photographer. It orders the group portraits to cut the guests' waiting, and tests the day against sunset and the hours booked. It runs in the browser with no server, and is written in Stet, whose pages are experimental.

    stet run --watch    # serves it at http://127.0.0.1:8080
    stet test           # needs Node 22.15 or later, and Chromium
    stet prove
    stet release        # writes the site to site/dist

## Using it

It opens on a sample wedding. **New wedding** starts your own, and **Date and hours** sets the sunset and the two photographers' hours.

- **Drag a block** to move it, or its right edge to lengthen it. Click it for its details. With the keyboard, the arrows move it and Shift with an arrow resizes it.
- **Add portraits** one at a time or paste a whole list, and star those that are required. Mark children and elderly guests under **People**. The page suggests an order and sizes the block, or you can drag the portraits into your own order.
- **Stretch a delay** by its tab on the timeline or by the slider, to see which pictures lose daylight or drop out. The slider's colors show how late a block can run before each kind of loss.
- **Call times** has each guest's calls, to print, download or copy as a message. **Run sheets** has each photographer's day.

The browser keeps one wedding, and others can be saved to files. Changes can be undone until the page is reloaded.

## The rules, and what's proved

These are proved for every wedding and every delay, in site/src/rules.

1. **Nobody is needed in two places at once.** If a guest or a photographer is in two blocks, one ends in time to travel to the other. A block's portraits come one at a time, each with just the people who were asked for. Looking up a trip's time, and who is in a block, is only tested.
2. **Fixed events never move.** No other block starts sooner than it was put, or goes outside its photographers' hours.
3. **Optional portraits go first.** Take the same wedding, with the same guests and the same delay, and remove every optional portrait. Each required portrait that's taken there is taken here too. If its block needs daylight and it has daylight there, it has it here. This is proved from the wedding as it was entered, through the ordering and the planning, in the suggested order and in your own. The planner keeps to it by checking each optional portrait before letting it in. A block that leaves out a required portrait takes no optional one.
4. **No required portrait is dropped silently.** Each one that was entered is either in the timetable or in the list of what's left out.
5. **A guest's call comes before their first picture,** by at least five minutes, and less than ten. A guest has a call for each block that they're pictured in, and it falls within that block, so rule 1 covers it.
6. **The suggested order has each portrait once,** and every portrait with a child or an elderly guest comes before every portrait without one. The required portraits are in the order that they'd have with no optional ones.

A planner that left everything out, and said so, would keep most of those rules. So it matters that these are **only tested**:

- A portrait that there's time for is taken, and optional portraits don't cut other coverage short.
- The suggested order saves comings and goings. It comes from a short search, and isn't always the best there is. Keeping to rule 3 makes it a little worse for a list that has optional portraits: the test allows 10% more comings and goings, over several lists together, than if they were all ordered freely.
- A delay never reorders the portraits, and "Your order" is followed exactly.
- The other warnings are right: lost daylight, blocks that are cut short or squeezed out, events outside the hours booked, and the slider's thresholds.
- Sunset is within two minutes of what NOAA's fuller formulas give, on the five dates and places in its test.
- No edit leaves two portraits with the same id, which rules 3 and 4 rely on to tell them apart.
- That the page hands these rules the wedding and the delay that it shows.
- All that the page draws, saves, copies and prints, and its dragging and forms.

## What was decided where the brief is silent

- Everyone attends a fixed event, and goes by the invitation, so it has no call times. If one runs into the next, it's cut short. If it runs past a photographer's hours, that's a warning.
- Other blocks keep the order that they were put in. One that's held up starts late, and is cut short or dropped if it meets an event or the end of the hours. It never jumps over the event. A block needs at least ten minutes, or room for one portrait.
- A block holds all of its people from start to end, even a guest who has been let go.
- Every block but an event opens with five minutes for gathering people. A portrait takes its minutes at the camera, and one more for each four people, or fewer, who step in or out.
- Sunset doesn't stop a block. A picture that needs daylight and ends after sunset is kept and flagged. Sunrise isn't checked.
- The required portraits are ordered by themselves, and the optional ones are fitted in before, between or after them. So starring a portrait, or taking its star away, can change the suggested order and the call times.
- The last optional portraits of the day are the first to go, and the order of the rest doesn't change.
- One block is delayed at a time, by up to two hours, and the delay isn't saved. The call times follow it, and say so on the page, on paper, in a message and in the file's name.
- The day runs from 4 am to 4 am. No two people can have the same name.

## The code

site/src/rules has the types and plain functions, site/src/state has what the page remembers, and site/src/views draws it. To follow the planning, read ordering.stet, booking.stet, timetable.stet, layout.stet and planner.stet, in that order. promises.stet states rules 3 and 4 for a whole wedding.

The page uses Stet's look, icons, data table, sortable list and its dragging, undo history, file button, dialogs, toasts, tabs, menus, tooltips, shortcuts and MultiSelect. It leaves out extra/panes, since the timeline always wants all the width there is, and extra/zoomable, which zooms a picture both ways and would take over the drags. The lists of people and places are forms, and the run sheet and the waiting chart only make sense in one order, so those aren't data tables.
