# Wedding Day Shot Timeline

This page helps a wedding photographer plan the day. It orders the portraits to cut the guests' waiting, tests the day against sunset and the hours booked, and gives each guest a call time. It runs in the browser with no server, and is written in Stet, whose pages are experimental.

## Running it

    stet run --watch    # serves it at http://127.0.0.1:8080
    stet test           # runs the tests, which need Node 22.15 or later, and Chromium
    stet prove          # proves the claims
    stet release        # writes the site to site/dist

## Planning a day

The page opens on a sample wedding. These steps plan a small one of your own.

1. Press **New wedding**, type “Ada & Lin” under **Couple**, and save. The day has a ceremony at 2 pm, Family portraits at 3 and dinner at 6.
2. Under Family portraits, press **Paste a list**, paste these lines, and press **Add 3 portraits**.

   ```
   Parents: Couple, Mum, Dad
   Friends: Couple, Eve, Fay (optional)
   With Gran: Couple, Mum, Dad, Gran
   ```

3. Under **People**, change Gran from Adult to Elderly, so that she's let go early.
4. Go back to **Portraits**. The block is 3:00–3:15 pm, with With Gran at 3:05, Parents at 3:09 and Friends at 3:12.
5. Open **Call times**. Gran is called at 3:00 pm and is free by 3:09. Eve is called at 3:05 pm, for a picture at 3:12. You can print the calls, download them, or copy a guest's as a message.
6. Move the slider beside the timeline until the ceremony runs 30 minutes late. The block is now 3:15–3:30 pm, and Gran is called at 3:15 pm.

For a real wedding, set the sunset and both photographers' hours under **Date and hours**, and the trips under **Places**. Add blocks to the timeline, drag them along it, or click one for its details. You can also add portraits one at a time, star those that are required, and drag them into your own order. **People** is where you make groups such as “Maya’s side”, and give a head start to a guest who's always late. **Run sheets** has each photographer's day.

## What is proved, and what is only tested

A rule below that's marked **Proved** holds for every wedding as it was entered, and for every delay. In short, it's proved that nobody is needed in two places at once, that optional portraits go first, that no required one is dropped silently, and that each guest is called before their first picture.

The proofs stop at the lists and lines that are handed to the page to draw, and say nothing of a run that panics or never ends. **Every rule without the mark is only tested,** and so are these:

- The page hands the rules the wedding, the sunset and the delay that it shows, and draws and prints every line that they give back. The tests read back the losses, run sheets and calls of several generated weddings, on the screen and on paper, and the calls in the spreadsheet and in a message.
- Each line says the right thing. The proofs cover the title of a required portrait that's left out, and the time and place in a message. They don't cover a message's block and “free by” time, which picture any other warning names, the title of a portrait that goes by what was named, or how a time is written, which is tried for every minute of the day.
- An edit does what was asked, and leaves nothing that names a missing guest, group or place. A good name or member isn't refused, and each refusal gives the right reason.
- All else that the page draws, saves and copies is right, and its dragging and forms work.

A rule that's marked **Limit** is a shortcoming that the owner knows of, and has chosen to keep.

## The rules

A *block* is a fixed event, some coverage, or a list of portraits. A *picture* is a portrait or coverage, and its *guests* are those that it names, directly or through groups at any depth, less those that it leaves out.

### Blocks and travel

The day runs from 4 am to 4 am. A guest is *in* a block if it's an event, or if they're a guest of its coverage, of one of its required portraits, or of an optional one that's taken. They count as there from its start to its end, even once they've been let go. A trip takes the time that was entered for it, in either direction, or ten minutes if none was.

- **Proved.** Nobody is needed in two places at once. If a guest or a photographer is in two blocks, one ends in time for the trip to the other. A block's portraits come one at a time, each with just its own guests.
- **Proved.** Fixed events never move, though one can be cut short or squeezed out by another. No other block starts sooner than it was put, or goes outside its photographers' hours.
- **Proved.** A block waits only for its photographers' hours, or for someone in it to come from an earlier block. It has until those hours or the day end, or until someone has to leave for an event. An event or coverage gets all of its length that fits, and portraits are back to back.
- Blocks other than events keep the order that they were put in. One that's held up starts late, and is cut short or dropped if its time runs out. It never jumps over an event. A block needs at least ten minutes, or room for one portrait.
- Every block but an event opens with five minutes for gathering people. A portrait takes its minutes at the camera, and one more for each four people, or fewer, who step in or out.
- **Limit.** One busy guest can cost a whole block, even if they're in just one of its required portraits. The losses are reported, but nothing names that guest as the cause.

### The order of portraits

- **Proved.** The suggested order has each of a block's portraits once, and those with a child or an elderly guest come before all the others. The required portraits are in the order that they'd have with no optional ones. If you choose “Your order”, that's followed.
- The optional portraits are fitted in before, between or after the required ones. So giving or taking a star can change the suggested order and the call times.
- The suggested order saves comings and goings. It comes from a short search, and isn't always the best there is. Its test allows 10% more comings and goings, over several lists together, than if the optional portraits were ordered freely with the rest.
- **Limit.** The suggested order doesn't give way when time is short, even if another would fit one more required portrait, since guests already have their times.
- **Limit.** It doesn't weigh how long a portrait takes, so guests may wait through a long one that could have gone last.

### When time runs short

- **Proved.** Optional portraits go first, in the suggested order and in your own. Compared with the same wedding and delay without them, they never cost a required portrait its place or the daylight that it needs, and never shorten a block. A block that leaves out a required portrait takes no optional one.
- **Proved.** A required portrait is left out only if it would overrun at its turn: as the first, or straight after one that's listed before it.
- **Proved.** An optional portrait is left out only after it was tried beside others that are taken. Either they didn't all fit, or they cost a block or a picture its place, time or daylight, or they moved a block that's already losing something required and still has a minute or more. Another order or choice might fit more in.
- A block with no time at all turns no optional portrait away, and removing it would change no other block, though its own loss is still listed. That's a block that can't start until the minute that it has to end, or later, in the day with no optional portraits and the same delay.
- The last optional portraits of the day are the first to go, and the order of the rest doesn't change.
- **Limit.** An optional portrait can keep everyone waiting for its guest. If they're in an earlier block, the whole block may start later, children and elderly guests too, under “Everything fits”.

### Warnings and sunset

- **Proved.** No required portrait is dropped silently. Each is either in the timetable, or listed by its title under “Required, but left out” and among its photographer's own losses. No portrait that's taken is reported as left out. Each portrait that needs daylight and ends after sunset is reported too, and so is any event or coverage that's squeezed out.
- There's also a warning for an event or coverage that's cut short, or that needs daylight and runs past sunset, and for an event outside the hours booked. No portrait is wrongly said to lose its daylight.
- Sunset doesn't stop a block, so a picture that loses its daylight is kept. The town's sunset is within two minutes of what NOAA's fuller formulas give, on the five dates and places in its test.
- **Limit.** Sunrise isn't checked. “Needs daylight” is tested against sunset alone.
- **Limit.** A typed sunset outlasts a change of date or town, until it's cleared.
- **Limit.** A portrait with nobody in it, such as “Raj except Raj”, is still given its time. It gives no warning unless it takes in an empty group.

### Delays

- One block is delayed at a time, by up to two hours, with its Delay tab or the slider. The delay isn't saved. The slider's colors show how late the block can run before each kind of loss.
- **Proved.** A delay never reorders the portraits. Two that share a guest or a photographer come in the same order under any two delays that take them both.
- The call times follow the delay, and say so on the page, on paper, in a message and in the file's name.
- **Limit.** A delay may bring a portrait before its guest's on-time call, as when it drops a long portrait and the next ones move up.
- **Proved.** A guest is named in **Call times** as needed sooner just when the delay gives them a picture that starts at or before their on-time call to its block, or they had no such call.

### Call times and run sheets

- **Proved.** A guest's call, for the delay that's showing, comes before their first picture by at least five minutes, and by less than ten if they have no head start. From the call until they're free, they aren't in another block, or on a trip to or from one.
- **Proved.** The call sheet has a row for each block that a guest is pictured in, with its title and place, and no other rows. A guest's message has a line for each of their rows, and nobody else's.
- A fixed event has no calls, since everyone goes by the invitation, and a group has no row.
- **Proved.** A group's message has a paragraph for each of its guests, once, and no other. The paragraph has a line for each of that guest's rows and nobody else's, or says that they aren't needed.
- **Limit.** It says that a guest “isn’t needed” even when that's because their required portrait was left out.
- **Proved.** Each photographer's run sheet has just their own blocks. It has them leave in time for the next one, and never before a block is over.
- The call sheet and each run sheet print on pages of their own, with their required losses and any delay. A printed call sheet follows the table's search and filter, and says so if they leave calls out. The spreadsheet always has every call.

### Head starts

- Any guest, the couple too, can have a head start of 0 to 30 minutes, in steps of five. It's 0 until it's set, as in the sample and in older weddings. A guest keeps theirs when renamed, and loses it when turned into a group, since a group has none.
- **Proved.** A head start brings each of its guest's calls forward by just that much, or to the first minute that they can arrive from the earlier blocks that they're in, which may be no sooner at all. It never makes a call later, and “First picture” and “Free by” stay the same.
- Nothing else limits it, so a call can come before its block, before the photographers' hours, or before 4 am. Under a delay, it's counted from the delayed call. The tests compare these calls with a slow model.
- **Proved.** A head start changes nothing else in the plan. The order, times and losses are the same under any delay. Setting one changes no other guest, and no other guest's call.
- The earlier time is simply the guest's call, wherever calls are shown or used, and nothing there mentions a head start. “Who’s needed when” reaches back to fit it, and the figures above the portraits ignore it.
- **Limit.** Nothing says when a head start is cut short. In the sample, 30 minutes moves Nani's call from 4:25 pm only to 4:15 pm, when the ceremony ends, and **People** still shows “30 min sooner”.

### Names

- Two names are the same in any capitals, with any run of spaces of any kind as one space, a zero-width space (U+200B, U+2060 or U+FEFF) as nothing, and straight and curly apostrophes as alike. That holds for guests and groups, whether they're typed, pasted or searched for. A new name is saved with plain spaces, and with its own capitals and apostrophes.
- Any other difference makes another name. That includes an accent, a full stop, a hyphen or a missing space, a letter of another alphabet that looks the same, a mark like an apostrophe such as ʼ, ` or ´, and an unseen character that isn't a space, such as a soft hyphen or a joiner.
- **Proved.** No name stands for two guests or groups, and none is blank, “Couple” or “The couple”. Which spellings are the same, and that a name finds whom it means, are only tested.
- “Couple” and “The couple” mean those who are marked as the couple at the time, in every picker and in a pasted list. If nobody is, the dialog says to mark them under **People**, and won't save or add.
- A new name in a picture or among a group's members is a new guest, but one that's only left out adds nobody. A portrait's dialog won't save while it leaves out a name that nobody has.
- In a picker, Enter adds only who was meant. A whole name is that guest or group, even one that's already chosen, and part of a name is the first match on the list. With nothing typed, the list stays shut until you click the field or press an arrow, and Enter adds nobody unless you've moved to a name. If the list is shut, Enter saves the dialog. A comma, a tab or a line break ends a name.

### Groups

- A group has a name and members, which are guests and other groups. A picture can name a group wherever it names guests, and follows later changes to it. A portrait can also leave out guests or groups, and leaving out always wins.
- **Proved.** The day is planned as if each picture's guests had been typed by name, in the order that the page spells them out. It has the same order, times and losses under any delay. That the calls are the same too, and that the order of typing makes no difference, are only tested, against a slow model.
- **Proved.** No group is inside itself, even through others. A change to a group that's refused changes nothing.
- **Proved.** Renaming or removing a group never changes who's in any picture, since a removed group's members take its place. Removing a guest takes them out of every group and picture, and leaves the other guests in theirs.
- Any guest but the couple can be turned into a group, which starts empty and is named wherever they were.
- **Proved.** Each group with no guests that a picture takes in is listed under “Empty groups”.
- No other group is listed there, and each is listed once. A group that has only empty groups in it is empty too, and a portrait that leaves a group out doesn't take it in. An empty group doesn't color the slider, and has no message to copy.

### Pasting a list

Each line is one portrait, as in “3. Grown-ups: Couple with Maya’s side except Mina (optional)”. Its bullet or number, its title and “(optional)” are taken off first, and the rest is split into names.

- **Proved.** No line vanishes as it's read. Each line with a letter or a digit is read as one portrait, or listed as skipped if no name is found in it, and never both. Both lists keep the order of the lines. Telling which lines have a letter or a digit, finding their titles and names, and adding the portraits are only tested.
- The dialog counts and shows the skipped lines, such as “Bride’s side:” or “Rings:”, before the rest are added. A line with names only after “except” is skipped too, and one with no letter or digit is ignored.
- **Limit.** A colon always ends a title, even after “except”. So “Couple with Maya’s side except: Mina” is a portrait of Mina alone, with no notice.
- “(optional)”, in capitals or not, makes the portrait optional in three places: at the start of the line, after any bullet or number; anywhere in its title; or at the end, with nothing after it but spaces, full stops, commas or semicolons, which go with it. Anywhere else it may mean just one guest, so the portrait stays required and that guest stays in it. The mark is never kept in a pasted title or name, and on a skipped line it does nothing to the lines below. Titles and names that are typed or already saved are left as they are.
- Names are separated by a comma, a semicolon, “&”, “+” or a tab. The words “and” and “with” separate them too, but only in small letters and between spaces, which may be of any kind.
- The names after the first “except” or “without” are left out. Those words count in any capitals, as whole words, and not in a title or straight after a bracket, so “Ann (except Bo)” is one new guest. The dialog shows any unknown name there. A guest whom any line of the same list adds is known.
- **Limit.** “with” doesn't end a “without” or an “except”. “Maya without Tom, with Anjali” leaves out Anjali too, with no notice.
- A group's name is read whole, even with a comma, “without” or any other separator but a tab in it. It has to fill the whole stretch between two separators, spelled as it was saved, so “Mum & Dad” and “Mum and Daddy” aren't “Mum and Dad”. If two names overlap on a line, the longer wins, or the first in a tie.
- Only a group that's already there is read whole, so “Mum and Dad” is two new guests until you make it. A guest's name is never read whole.
- A group whose name has a colon, or begins like a bullet or a list's number, needs a title before it. One with “(optional)” in its name can't be pasted.

### Dragging

- Dragging a block moves it, and dragging the right edge of coverage changes its length. With the keyboard, the arrows move it, and Shift with an arrow resizes it.
- A drag goes in steps of five minutes, and one too short to reach the next step changes nothing. A block that's held up keeps the start that it was given until it's dragged to the left of that, or to the right of where it's drawn. Under a delay, a block moves from where it is on time.
- **Proved.** A drag never saves the opposite of the way that it went. To the right, it never makes the saved start sooner or the saved length shorter, and to the left never later or longer. A drag of no minutes changes nothing. Where the lengths and the drag are in steps of five, an edge that's dragged right adds just that much to the minutes asked for, and one that's dragged left takes it from those that the block gets on time, within 10 to 720 minutes. Turning the pointer's move into minutes, and how far a block's start moves, are only tested.
- **Limit.** On a phone, a swipe that begins on a block's bar drags the block, and doesn't scroll. Any drift to the side is saved, and Undo takes it back.

### Saving and files

- The browser keeps one wedding, and asks before another takes its place. Others can be saved to files. Changes can be undone until the page is reloaded.
- **Proved.** No two portraits have the same id, and nor do two blocks. A wedding from a file or from the browser is refused if they do, if a group is inside itself, or if its names break the proved rule on names. An older wedding's names are first numbered so that they keep to it.
- A wedding is also refused if it names a guest, group or place that's missing, or has a head start that can't be chosen.
- An older wedding opens with every guest, group, block and portrait, and the same plan. If two of its names are now the same, a group keeps the name before a guest does, and otherwise the first on the list. The other gets a number, as in “Grandpa Joe (2)”, and a guest called “Couple” becomes “Couple (2)”, who isn't the couple. They aren't merged, since nothing says who was meant, so each still has their own calls. To merge one, turn them into a group under **People**, put the right people in it, and remove the group.
- Once an older wedding has been saved again, the earlier version of the page can't open it.

### Two tabs

- **Proved.** Saving a block never loses a portrait, and saving a block or a portrait replaces only one that's still just as its dialog showed it. Removing a block loses none but one that's just as it was when its dialog opened, portraits and all.
- If another tab changes or removes a block or a portrait while its dialog is open, the dialog says so, its Remove button is off, and saving adds it as a new one. If it changes only a block's portraits, the block can still be saved, but its dialog has to be opened again to remove it. **Date and hours** and a group's dialog have to be opened again if another tab changes what they show.
- Once another wedding has taken the place of a dialog's own, the dialog says so, keeps what was typed and saves nothing, which is checked on every save. That goes for **New wedding** too. Whatever is started or opened counts as another wedding, even under the same title or from an earlier file of this one, unless it's a file or the sample with nothing different in it. If Undo brings the dialog's wedding back, it works again.

## The code

It's all in site/src. The folder rules/ has the types and plain functions, with their claims, state/ has what the page remembers, and views/ draws it, starting from app.stet.

| For | Read, in rules/ |
|-|-|
| What's entered | wedding.stet, blocks.stet, travel.stet and clock.stet, with sample.stet and blank.stet to start from |
| Saved weddings | wedding_file.stet and older_weddings.stet |
| Names | names.stet for when two are the same, naming.stet for what one means and whether it's free, and refusal.stet |
| Groups | groups.stet, whose claims rest on group_specs.stet and group_proofs.stet |
| Edits | people_edits.stet, group_edits.stet, block_edits.stet, portrait_edits.stet and place_edits.stet |
| Pasting | pasted_list.stet and pasted_names.stet |
| Planning, in this order | wedding_day.stet, ordering.stet, order_search.stet, booking.stet, timetable.stet, layout.stet and planner.stet |
| What's proved of a whole day | clashes.stet for where people are, promises.stet for what's left out, and turns.stet for the order |
| Warnings and sunset | findings.stet, report.stet, wording.stet, margins.stet, sun.stet and towns.stet |
| Calls, run sheets and figures | calls.stet, call_sheet.stet, itinerary.stet and tally.stet |
| Dragging | adjustment.stet and scale.stet |

In state/, store.stet keeps the wedding and its history, planning.stet has all that follows from it, and gestures.stet has the drag that's under way. editing.stet knows which dialog is open, and on which wedding. A dialog is handed that wedding, draws itself in a `DialogForm`, and saves through `editing.save`.

Each file's tests are beside it, and all those of a second tab are in two_tabs.tests. The page's tests share the helpers in testing/, and the rules' tests share rules/fixtures.tests. Keep each spec function and slow model apart from the code that it checks, even where they look alike.

The page uses Stet's look, icons, data table, sortable list and its dragging, undo history, file button, dialogs, toasts, tabs, menus, tooltips, shortcuts and MultiSelect. It leaves out extra/panes, since the timeline always wants all the width there is, and extra/zoomable, which zooms a picture both ways and would take over the drags. It also leaves out extra/tree_view, since a member can be in several groups, so they don't form a tree. The lists of people, groups and places are forms, and the run sheet and the waiting chart only make sense in one order, so those aren't data tables.
