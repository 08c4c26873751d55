# Reviews

Bugs 1 to 7 have since been fixed. The owner has kept the page as it is on all ten questions, and README.md gives each as a limit.

## 2027-01-09, at 9e7ebce

Three bugs, none of them in the proved rules or in head starts. Each was seen on the built page in Chromium. Each case starts from the sample, unless it says otherwise.

### Bugs, worst first

1. **Dragging a held-up block earlier can make it later.**
   - Input: add two blocks of coverage, “Confetti” and then “Car”, of 20 minutes each, and leave their start at the 4:15 pm that's offered. Car is drawn at 4:35–4:55, ahead of Family portraits at 4:55. Drag Car five minutes to the left.
   - Right: Car stays at 4:35, as Confetti still holds it up, or comes sooner. README says that a drag moves a block, and a move to the left can't mean later.
   - Seen: Car goes to 5:20–5:40, and Family portraits jumps ahead of it to 4:35. Car's saved start goes from 4:15 to 4:30.
   - It happens with no sideways move too. Start Family portraits at 4:00, and add 20 minutes of coverage at 4:10. Press the Family portraits bar and slip 12 pixels straight down. It goes from 4:15 to 4:35, behind the coverage.

2. **Dragging the edge of coverage that's cut short, to lengthen it, shortens it and shrinks the warning.**
   - Input: set First look to 120 minutes. It gets 2:10–3:15, and “is cut by 55 min”. Drag its right edge ten minutes to the right.
   - Right: it asks for at least the 120 minutes that were typed, and is cut by at least 55. README says to drag “its right edge to lengthen it”.
   - Seen: it's saved as 75 minutes, and “is cut by 10 min”, though it still gets 2:10–3:15. If the edge slips 12 pixels straight down instead, it's saved as 65 minutes, and the page says “Everything fits”.

3. **“Remove block” deletes portraits that another tab has added since the dialog opened, even another wedding's.**
   - Input: in tab A, start a new wedding, “Ada & Lin”, and open the Family portraits dialog. In tab B, start “Bea & Cal”, and paste three portraits into its Family portraits. In tab A, press **Remove block**.
   - Right: the dialog says that the block has changed, and Bea and Cal keep their portraits. README says that the dialog says so, and that “the Remove buttons leave another tab's changes alone”.
   - Seen: there's no notice in the dialog, and Bea and Cal's block goes, with all three portraits. A toast in tab A says so afterward, and tab B's Undo is disabled. Within one wedding, a portrait that tab B adds to Golden hour goes in the same way, and tab A's Undo brings it back.

### For the owner to decide

README allows each of these, but they could hurt.

- **Should the page say when a head start is cut short?** Start Family portraits at 4:15, when the ceremony ends, and give Nani 30 minutes. Her call is 4:15 with or without it, while People shows “30 min sooner” and nothing warns.
- **Should “except:” be read as a title?** With a group “Maya’s side”, paste “Couple with Maya’s side except: Mina”. That adds a required portrait of Mina alone, who was the one to leave out, and the dialog shows no notice. Other slips, such as “(except Mina)” or a no-break space after “except”, at least show as new guests.
- **Should an optional portrait keep everyone waiting for its guest?** Remove Golden hour, and put Drinks reception at St Mary’s at 4:15 with a new guest, Bo. Paste “Maya, Bo (optional)” into Family portraits. The whole block moves from 4:25 to 5:15, children and elderly guests too, under “Everything fits”.
- **Should one busy guest cost a whole block?** Start Drinks reception at 4:20, for 120 minutes, with Dev in it. All eight required family portraits are left out, though Dev is in just one. They're reported, but nothing names Dev as the cause.
- **Should a portrait with nobody in it give a warning?** Paste “Raj except Raj” into Golden hour. It's given time as a required portrait, under “Everything fits”.

### What else was tried, and held

- 300 random weddings with nested groups, head starts, ties, a delay and days at either end of the clock. The run sheets, losses and 2,743 calls were read from the page, and checked by a separate model for clashes, hours, silent losses, daylight, the cost of optional portraits and each call's times.
- Sunset in all 58 towns on seven dates, with clock changes among them, against NOAA's formulas. All were within two minutes but Vancouver in December 2027, where Chromium's and Node's time zone data differ by an hour.
- Files that are empty or cut short, or have a loop of groups or a wrong head start. Full storage, a browser in a far time zone, and Undo's keys inside a dialog.
- Names left half entered in a picker, wrong travel times, and a name with a formula and quotes in the spreadsheet.
- Call times and run sheets printed to PDF, with long names and with 328 calls, and People at a phone's width.
- 500 more guests in 150 more portraits, where loading and the slowest edit each took under three seconds.

## 2027-01-09, a second review, at 8e5555e

Four more bugs, all in how names and dialogs reach the proved rules. Each was seen on the built page in Chromium, and starts from the sample. They're numbered on from those above, which weren't tried again.

### Bugs, worst first

4. **Enter in a picker adds someone who wasn't typed, and can take the bride out of a required portrait.**
   - Input: change the portrait “Wedding party”. Under **Leave out**, type “Zoe,” with the comma, and press Enter twice.
   - Right: only Zoe is left out, as happens without the comma. A comma is how the pickers say to end a name, and nobody typed Maya or moved to her in the list.
   - Seen: after the comma, the list stays open with its first name lit. One Enter leaves out Maya, and the next saves. The portrait is of Tom, Priya, Jack and Marcus, under “Everything fits”. The other pickers do the same: “Ann, Bo,” in a new group saves Ann, Bo and Maya. The open list also covers most of **Save**, so in a new portrait, “Nani,” and a click on the middle of that button added Marcus.
   - A name that's typed in full can become another too. Make a group “Maya’s side”, add a portrait, and type “Maya” and Enter. She's in it already, so nothing should change, but the whole group is added. With a guest called Tommy, “Tom” adds Tommy.

5. **An unseen difference in spacing makes one guest into two, and his message calls him after his first picture.**
   - Input: paste “Couple, Grandpa Joe, Marcus” into Family portraits, with a no-break space (U+00A0) in “Grandpa Joe”, as text from an email can have. Two ordinary spaces split him too, whether pasted or typed under **People**.
   - Right: it's the Grandpa Joe who's already there, with one call for the block. README says that no two people can have the same name, and SPEC.md that a call comes before the guest's first picture.
   - Seen: the dialog says “New guests: Grandpa Joe”, with nothing to show what's different. **Call times** then has two rows that both read “Grandpa Joe”, at 4:35 and 4:55. The second one's message has only “4:55 pm at St Mary’s”, though his first picture is at 4:43. That one isn't marked as elderly, so his picture isn't taken early. A zero-width space before “Nani” makes a second Nani in the same way.

6. **“Couple” in a picker is a new guest, so the couple can be wanted in two places at once.**
   - Input: open Drinks reception, type “Couple” under **Who has to be there**, and save.
   - Right: it means Maya and Tom, as in a pasted list, or it's refused. The page itself says that “‘Couple’ and ‘The couple’ always mean the couple”. With “Maya, Tom” typed there, Drinks reception waits until 5:17, and four portraits lose their daylight.
   - Seen: “Everything fits”. “Couple” is called to Orchard Barn at 4:45, while Maya is at St Mary’s until 5:10, and she gets no call for the drinks. The only sign beforehand is the small “new” that any new guest has.
   - A pasted “Couple” is a guest too if the wedding is called “Ada + Lin”, which marks nobody as the couple. That guest can't be turned into a group under that name, because it “always” means the couple.

7. **A dialog that's left open saves into another couple's wedding.** This is near bug 3, but it's **Save** and **Add**, and it doesn't need the block to have changed.
   - Input: in tab A, start a new wedding, “Bea & Cal”, open its Ceremony, and set it to 1:00 pm. In tab B, start “Di & Eve”. In tab A, press **Save**.
   - Right: the dialog says that its block has gone, as README says it does when another tab removes one, and Di and Eve's ceremony stays at 2:00.
   - Seen: there's no notice, and Di and Eve's ceremony moves to 1:00. Likewise, a list that was pasted for “Ada & Lin” was added to “Bea & Cal”, as “Bea, Cal, Mum” and “Bea, Cal, Dad”.

### For the owner to decide

- **Should a typed sunset outlast a change of date?** Type 6:30 pm as the sunset at the venue, and later move the wedding to 11 December. The dialog's small print gives 4:01 pm for the town, but the day is still tested against 6:30, and “Everything fits” with every portrait after the real sunset.
- **Should a swipe to scroll move a block on a phone?** At 390 pixels wide, swipe 250 pixels up from the Family portraits bar, drifting 20 to the right. The page doesn't scroll, and the block is saved 35 minutes later.
- **Should a message say that a guest “isn’t needed” when their required portrait was left out?** Put Dev in a group, and start Family portraits at 3:25 pm. The page reports the loss, but the group's message says “Dev isn’t needed for photos.”
- **Should the suggested order weigh how long a portrait takes?** In a new wedding, paste “Couple, Ann, Bo”, “Couple, Bo, Cy” and “Couple, Cy, Ann”, and give the second 20 minutes. The suggested order has 21 minutes of waiting. Putting the long one last has 3, with the same comings and goings and the same length.
- **Should “with” end a “without”?** Pasting “Maya without Tom, with Anjali and Raj” adds a required portrait of Maya alone, and the dialog shows no notice.

### What else was tried, and held

- 6,240 random clicks, entries, drags and Undos, some in the middle of a drag. Nothing panicked, and the timeline and its warnings were the same after each of 104 reloads.
- Undo while a portrait is lifted by the keyboard, arrow keys that take a block past another, a double click on a guest's Remove, a refused new name, and a date typed a digit at a time.
- Correcting a picker's chips, even a group's with a comma in its name, and pasting several names into a picker.
- Sorting, searching and filtering **Call times**, changing the delay while it's showing, and printing run sheets in dark mode.
- Opening the same file twice, with a byte-order mark, and undoing and redoing that. A tab that's frozen or left by a link catches up with another tab's change. A saved wedding that can't be read is kept aside in the browser when the sample is edited.
- 120 random lists of the sample's portraits. The listed order never beat the suggested one on a figure without losing on another.
- Two photographers side by side with 100 portraits, most of them optional and half of them of 100 guests. Loading, starring a portrait and moving the slider each took under a second and a half.
