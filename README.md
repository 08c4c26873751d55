# Wedding Day Shot Timeline

A planner for a wedding photographer. It orders the group portraits to cut the guests' waiting, and tests the day against sunset and the hours booked. It runs in the browser with no server, and is written in Stet, whose pages are experimental.

    stet run --watch    # serves it at http://127.0.0.1:8080
    stet test           # needs Node 22.15 or later, and Chromium
    stet prove
    stet release        # writes the site to site/dist

## Using it

It opens on a sample wedding. **New wedding** starts your own, and **Date and hours** sets the sunset and the two photographers' hours.

- **Drag a block** to move it, or its right edge to lengthen it. Click it for its details. With the keyboard, the arrows move it and Shift with an arrow resizes it.
- **Add portraits** one at a time or paste a whole list, and star those that are required. Mark children and elderly guests under **People**. The page suggests an order and sizes the block, or you can drag the portraits into your own order.
- **Make groups** such as “Maya’s side” under **People**, and name them as the couple's list does.
- **Give a head start** under **People** to a guest who's always late, and they're called that much sooner.
- **Stretch a delay** by its tab on the timeline or by the slider, to see which pictures lose daylight or drop out. The slider's colors show how late a block can run before each kind of loss.
- **Call times** has each guest's calls, to print, download or copy as a message. **Run sheets** has each photographer's day. Each prints on a page of its own, with its required losses and any delay.

The browser keeps one wedding, and asks before another takes its place. Others can be saved to files. Changes can be undone until the page is reloaded.

## Names

- **Two names are the same** in any capitals, with any run of spaces of any kind as one space, a zero-width space as nothing, and straight and curly apostrophes as alike. That holds for guests and groups, whether they're typed, pasted or searched for. A new name is saved with plain spaces, and with its own capitals and apostrophes.
- **The limit:** any other difference makes another name. That includes an accent, a full stop, a hyphen or a missing space, a letter of another alphabet that looks the same, a mark like an apostrophe such as ʼ, ` or ´, and an unseen character that isn't a space, such as a soft hyphen or a joiner. The zero-width spaces are U+200B, U+2060 and U+FEFF. In a pasted list or a picker, a tab or a line break still ends a name.
- **“Couple” and “The couple” mean those who are marked as the couple** at the time, in every picker and in a pasted list. If nobody is, the dialog says to mark them under **People**, and won't save or add. No guest or group can have either name.
- **In a picker, Enter adds only who was meant.** A whole name is that guest or group, even one that's already chosen, and part of a name is the first match on the list. With nothing typed, the list stays shut until you click the field or press an arrow, and Enter adds nobody unless you've moved to a name. If the list is shut, it saves the dialog.
- **An older wedding opens with every guest, group, block and portrait, and the same plan.** If two of its names are now the same, a group keeps the name before a guest does, and otherwise the first on the list. The other gets a number, as in “Grandpa Joe (2)”, and a guest called “Couple” becomes “Couple (2)”. They aren't merged, since nothing says who was meant, so each still has their own calls, and “Couple (2)” isn't the couple. To merge one, turn them into a group under **People**, put the right people in it, and remove the group.
- Once a wedding has been saved again, an earlier version of the page can't open it.

## Groups of guests

- **A group has a name and members,** which are guests and other groups. Make, rename, change and remove them under **People**. No group can be inside itself, even through others. Its name can't be blank, “Couple”, “The couple”, or the same as that of a guest or another group.
- **A portrait or coverage can name groups** wherever it names guests, and follows later changes to them. A portrait can also leave out guests or groups, and leaving out always wins. The day is planned just as if each picture's guests had been typed by name.
- **In a pasted list,** “with” separates names as “and” does, and the names after the first “except” or “without” are left out. An unknown name there adds no guest, and the dialog shows it. A group's name is read whole, and the longest match wins, within the limits below.
- **Any guest but the couple can be turned into a group,** which starts empty and is named wherever they were. A group with no guests that a picture takes in is listed among the day's warnings, but doesn't color the slider.
- **Removing a group puts its members in its place,** so no picture changes. Removing a guest takes them out of every group.
- **Call times** has no row for a group, but can copy one message with the calls of all its guests.
- A file is refused if its groups break these rules, or name someone who's missing.

The limits of pasting:

- “and” and “with” separate names only in small letters and between spaces, which may be of any kind. “except” and “without” count in any capitals, as whole words, and not in a title or straight after a bracket. So “Ann (except Bo)” is one new guest.
- A group's name has to fill the whole stretch between two separators, spelled as it was saved. “Mum & Dad” and “Mum and Daddy” aren't “Mum and Dad”. It may have any separator but a tab in it, even a comma or “without”. If two names overlap on a line, the longer wins, or the first in a tie.
- A line's bullet, number, title and “(optional)” are taken off first. So a group whose name has a colon, or begins like a bullet or a list's number, needs a title before it. One with “(optional)” in its name can't be pasted.
- Only a group that's already there is read whole, so “Mum and Dad” is two new guests until you make it. A guest's name is never read whole.
- A name that's left out is known if any line of the same list adds that guest. A line with names only after “except” is skipped.

## Head starts

- **Any guest, the couple too, can have a head start** of 0 to 30 minutes, in steps of five. It's 0 until it's set, as it is in the sample and in older weddings. A file with any other is refused.
- **Each of their calls comes that much sooner,** for portraits and for coverage, even if that's before its block begins. Under a delay, it's counted from the delayed call.
- **But nobody is called before they can get there** from an earlier block that they're in, since rule 1 still holds. That block has them until it ends, even if they've been let go, and everyone is in an event. The call is then at the first minute that they can arrive. So in the sample, 30 minutes moves Nani's call from 4:25 pm only to 4:15 pm, when the ceremony ends.
- **Nothing else limits it,** so a call can come before the photographers' hours, or before 4 am.
- **The earlier time is simply their call:** in **Call times**, on paper, in the spreadsheet, in messages, in “Who’s needed when” and for the warning about guests whom a delay needs sooner. None of those mentions a head start.
- **It changes nothing else:** no order, block, picture, loss or other guest's call, and not “First picture”, “Free by” or the figures above the portraits.
- **A group has none.** A guest keeps theirs when renamed, and loses it when turned into a group.

## What the owner has decided

- **A delay may bring a portrait before its guest's on-time call,** as when it drops a long portrait and the next ones move up. **Call times** names those guests.
- **The suggested order doesn't give way when time is short,** even if another order would fit one more required portrait. Guests already have their times, the loss is reported, and you can choose "Your order".
- **Sunrise isn't checked.** "Needs daylight" is tested against sunset alone.

These ten limits stay too:

1. **Nothing says when a head start is cut short.** **People** shows “30 min sooner” even if the guest can't be called any sooner.
2. **A colon always ends a title,** even after “except”. So “Couple with Maya’s side except: Mina” is a portrait of Mina alone, with no notice.
3. **An optional portrait can keep everyone waiting for its guest.** If they're in an earlier block, the whole block may start later, children and elderly guests too, under “Everything fits”.
4. **One busy guest can cost a whole block,** even if they're in just one of its required portraits. The losses are reported, but nothing names that guest as the cause.
5. **A portrait with nobody in it gives no warning,** as with “Raj except Raj”, unless it takes in an empty group. It's still given its time.
6. **A typed sunset outlasts a change of date** or town. The day is tested against it until it's cleared.
7. **On a phone, a swipe that begins on a block's bar drags the block,** and doesn't scroll. Any drift to the side is saved, and Undo takes it back.
8. **A group's message says that a guest “isn’t needed” if they have no call,** even when that's because their required portrait was left out.
9. **The suggested order doesn't weigh how long a portrait takes,** so guests may wait through a long one that could have gone last.
10. **“with” doesn't end a “without”** or an “except”. “Maya without Tom, with Anjali” leaves out Anjali too, with no notice.

## The rules, and what's proved

These are proved in site/src/rules, for every wedding as it was entered and for every delay. Three terms come up in them:

- A picture's **guests** are those that it names, directly or through groups at any depth, less those that it leaves out.
- A guest is **in a block** if it's an event, or they're named in its coverage, in one of its required portraits, or in an optional one that's taken. They count as there from its start to its end.
- A **trip** takes the time that was entered for it, in either direction, or ten minutes if none was.

The rules:

1. **Nobody is needed in two places at once.** If a guest or a photographer is in two blocks, one ends in time for the trip to the other. A block's portraits come one at a time, each with just its own guests.
2. **Fixed events never move,** though one can be cut short or squeezed out by another. No other block starts sooner than it was put, or goes outside its photographers' hours.
3. **Optional portraits go first.** Compared with the same wedding and delay without them, they never cost a required portrait its place or the daylight that it needs, and never shorten a block. They can still make a block start later. A block that leaves out a required portrait takes no optional one. All this holds in the suggested order and in your own.
4. **No required portrait is dropped silently.** Each is either in the timetable, or listed by its title under "Required, but left out" and among its photographer's own losses. No portrait that's taken is reported as left out. Each portrait that needs daylight and ends after sunset is reported too, and so is any event or coverage that's squeezed out.
5. **A guest's call comes before their first picture,** by at least five minutes, and less than ten if they have no head start. That's the call for the delay that's showing: one that was sent for the on-time day can be too late (see rule 8). The call sheet has a row for each block that a guest is pictured in, with its title and place, and no other rows. From the call until they're free, they aren't in another block, or on a trip to or from one. A guest's message has a line for each of their rows, and nobody else's.
6. **The suggested order takes children and elderly guests first.** It has each of a block's portraits once, and those with a child or an elderly guest come before all the others. The required portraits are in the order that they'd have with no optional ones.
7. **What there's time for is taken,** though another order or choice might fit more in.
   - A block waits only for its photographers' hours, or for someone in it to come from an earlier block. It has until those hours or the day end, or until someone has to leave for an event.
   - An event or coverage gets all of its length that fits, and portraits are back to back.
   - A required portrait is left out only if it would overrun at its turn: as the first, or straight after one that's listed before it.
   - An optional portrait is left out only after it was tried beside others that are taken. Either they didn't all fit, or they cost a block or a picture its place, time or daylight, or they moved a block that's already losing something required and still has a minute or more.
8. **A delay never reorders the portraits.** Two that share a guest or a photographer come in the same order under any two delays that take them both, and "Your order" is followed. A guest is named as needed sooner just when the delay gives them a picture that starts at or before their on-time call to its block, or they had no such call.
9. **No two portraits have the same id, and nor do two blocks.** A wedding from a file or from the browser is refused if they do. Saving a block never loses a portrait, and saving a block or a portrait replaces only one that's still just as its dialog showed it. Removing a block loses none but one that's just as it was when its dialog opened, portraits and all.
10. **No pasted line vanishes as it's read.** Each line with a letter or a digit is read as one portrait, or listed as skipped if no name is found in it, and never both. Both lists keep the order of the lines. Adding those portraits to the wedding is only tested.
11. **The day is planned as if each picture's guests had been typed by name,** in the order that the page spells them out. It has the same order, times and losses under any delay.
12. **No group is inside itself, and no name stands for two guests or groups.** None is blank, “Couple” or “The couple”. A file is checked for all this, and an older wedding's names are numbered so that it holds. A change to a group that's refused changes nothing.
13. **Renaming or removing a group never changes who's in any picture.** Removing a guest takes them out of every group and picture, and leaves the other guests in theirs.
14. **Each group with no guests that a picture takes in is listed** under “Empty groups”. A portrait that has nobody in it for another reason gives no warning.
15. **A group's message has a paragraph for each of its guests, once, and no other.** The paragraph has a line for each of that guest's rows and nobody else's, or says that they aren't needed.
16. **A head start brings a call forward by just that much, or to the first minute that its guest can arrive** from the earlier blocks that they're in, which may be no sooner at all. It never makes a call later, and “First picture” and “Free by” stay the same.
17. **A head start changes nothing else in the plan.** The order, times and losses are the same under any delay. Setting one changes no other guest, and no other guest's call.
18. **A drag on the timeline never saves the opposite of the way that it went.** To the right, it never makes the saved start sooner or the saved length shorter, and to the left never later or longer. A drag of no minutes changes nothing. Where the lengths and the drag are in steps of five, an edge that's dragged right adds just that much to the minutes asked for, and one that's dragged left takes it from the bar's, within 10 to 720 minutes. Turning the pointer's move into minutes, and how far a block's start moves, are only tested.

Each photographer's run sheet is also proved to have just their own blocks, and to have them leave in time for the next one, and never before a block is over.

The proofs stop at the lists and lines that are handed to the page to draw, and say nothing of a run that panics or never ends. These are **only tested**:

- That the page hands these rules the wedding, the sunset and the delay that it shows, and draws and prints every line that they give back. For several drawn weddings, the tests read back the losses, the run sheets and the calls, on the screen and on paper, and the calls in the spreadsheet and in a message.
- What each line says. The proofs cover the title of a required portrait that's left out, and the time and place in a message. They don't cover a message's block and “free by” time, or which picture any other warning names.
- Telling which pasted lines have a letter or a digit, finding their titles and names, and what “(optional)” does to them. For drawn lists, the tests read back the skipped lines in the dialog, and count the portraits that are added.
- Splitting a pasted line at “with”, “except” and “without”, reading a group's name whole, and showing the unknown names.
- Which names are the same, and that a typed or pasted name finds its guest, its group or the couple, which is tried in drawn spellings. Rule 12 compares names in that same way. That Enter in each picker adds only who was meant, and that an older wedding keeps all else. Also that a group is saved with the members that were typed, that a good name or member isn't refused, and that each refusal gives the right reason.
- That the calls are the same as if the guests were typed by name, and that the order they're typed in makes no difference. Drawn weddings are compared with a slow model, in the rules and on the page.
- That “Who’s needed when” has the earlier calls and fits them, and that head starts leave the figures above the portraits alone. That a head start is saved, undone and kept under a new name, and that a file with a wrong one is refused. The calls of drawn weddings with head starts are also compared with a slow model.
- That no other group is listed as empty, that the warning doesn't color the slider, and that a message mentions the delay.
- How a time is written, which is tried for every minute of the day, and the title of a portrait that goes by what was named.
- That it's the last optional portraits of the day that go first, and that removing a block that has no time at all would change no other block.
- The suggested order saves comings and goings. It comes from a short search, and isn't always the best there is. Keeping to rule 3 makes it a little worse for a list that has optional portraits: the test allows 10% more comings and goings, over several lists together, than if they were all ordered freely.
- The other warnings are right: events and coverage that run past sunset or are cut short, events outside the hours booked, and the slider's thresholds. No portrait is wrongly said to lose its daylight.
- Sunset is within two minutes of what NOAA's fuller formulas give, on the five dates and places in its test.
- An edit does what was asked, and leaves no block or group that names a missing guest, group or place. A file that has one is refused.
- That the page asks before it replaces a wedding, and that **Date and hours** and the Remove buttons leave another tab's changes alone.
- That a dialog never changes any wedding but the one that it was opened on. That's checked on every save, and each dialog is tried against a new wedding, the sample and a file.
- All else that the page draws, saves and copies, and its dragging and forms.

## What was decided where the brief is silent

- Everyone attends a fixed event, and goes by the invitation, so it has no call times. If one runs into the next, it's cut short. If it runs past a photographer's hours, that's a warning.
- Other blocks keep the order that they were put in. One that's held up starts late, and is cut short or dropped if it meets an event or the end of the hours. It never jumps over the event. A block needs at least ten minutes, or room for one portrait.
- A block holds all of its people from start to end, even a guest who has been let go.
- Every block but an event opens with five minutes for gathering people. A portrait takes its minutes at the camera, and one more for each four people, or fewer, who step in or out.
- Sunset doesn't stop a block. A picture that needs daylight and ends after sunset is kept and flagged.
- The required portraits are ordered by themselves, and the optional ones are fitted in before, between or after them. So starring a portrait, or taking its star away, can change the suggested order and the call times.
- A block that has lost something isn't held up for an optional portrait, even if it has just one minute, since on the day that may be enough. But one that has no time at all turns none away, and its own loss is still listed. That's a block that can't start until the minute that it has to end, or later, in the day with no optional portraits and the same delay.
- The last optional portraits of the day are the first to go, and the order of the rest doesn't change.
- One block is delayed at a time, by up to two hours, and the delay isn't saved. The call times follow it, and say so on the page, on paper, in a message and in the file's name. A block that's dragged meanwhile moves from where it is on time.
- A drag goes in steps of five minutes, and one too short to reach the next step changes nothing. A block that's held up keeps the start that it was given until it's dragged to the left of that, or to the right of where it's drawn.
- A printed call sheet follows the table's search and filter, and says so if they leave calls out. The spreadsheet always has every call.
- If another tab changes or removes a block or a portrait while its dialog is open, the dialog says so, and saving adds it as a new one. **Date and hours** and a group's dialog have to be opened again. If it changes only a block's portraits, the block can still be saved, but its dialog has to be opened again to remove it.
- Once another wedding has taken the place of a dialog's own, the dialog says so, keeps what was typed and saves nothing. That goes for **New wedding** too. Whatever is started or opened counts as another wedding, even under the same title or from an earlier file of this one, unless it's a file or the sample with nothing different in it. If Undo brings the dialog's wedding back, it works again.
- In a pasted list, a bullet or a number at the start of a line is dropped. A line that names nobody, such as “Bride’s side:” or “Rings:”, is skipped, and the dialog counts and shows those lines before the rest are added. A line with no letter or digit is ignored.
- “(optional)”, in capitals or not, makes a pasted portrait optional in three places: at the start of the line, after any bullet or number; anywhere in its title; or at the end, with nothing after it but spaces, full stops, commas or semicolons, which go with it. Anywhere else among the names it may mean just one guest, so the portrait stays required and that guest stays in it. The mark is never kept in a pasted title or name, and on a skipped line it does nothing to the lines below. Titles and names that are typed or already saved are left as they are.
- A new name among a group's members is a new guest. A portrait's dialog won't save while it leaves out a name that nobody has.
- A group that has only empty groups in it is empty too, and each is listed once. A portrait that leaves a group out doesn't take it in, so that gives no warning. An empty group has no message to copy.
- The day runs from 4 am to 4 am. No two people can have the same name.

## The code

site/src/rules has the types and plain functions, site/src/state has what the page remembers, and site/src/views draws it. To follow the planning, read groups.stet, ordering.stet, booking.stet, timetable.stet, layout.stet and planner.stet, in that order. For a whole wedding, clashes.stet states rules 1 and 2, promises.stet rules 3, 4 and 7, and turns.stet rules 6 and 8. Rule 5 is in calls.stet, call_sheet.stet and clashes.stet, rule 9 in wedding.stet, block_edits.stet and portrait_edits.stet, and rule 10 in pasted_list.stet. Rules 11 to 13 are in groups.stet, wedding.stet and group_edits.stet, rule 14 in report.stet, rule 15 in call_sheet.stet, rule 16 in calls.stet, rule 17 in wedding.stet and people_edits.stet, and rule 18 in adjustment.stet. names.stet says when two names are the same, and older_weddings.stet numbers those that were saved before.

The page uses Stet's look, icons, data table, sortable list and its dragging, undo history, file button, dialogs, toasts, tabs, menus, tooltips, shortcuts and MultiSelect. It leaves out extra/panes, since the timeline always wants all the width there is, and extra/zoomable, which zooms a picture both ways and would take over the drags. It also leaves out extra/tree_view, since a member can be in several groups, so they don't form a tree. The lists of people, groups and places are forms, and the run sheet and the waiting chart only make sense in one order, so those aren't data tables.
