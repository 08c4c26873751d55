# Reviews

## 2027-01-09, at 9e7ebce

Three bugs, none of them in the proved rules or in head starts. Each was seen on the built page in Chromium. Each case starts from the sample, unless it says otherwise.

### Bugs, worst first

1. **Dragging a held-up block earlier can make it later.**
   - Input: add two blocks of coverage, “Confetti” and then “Car”, of 20 minutes each, and leave their start at the 4:15 pm that's offered. Car is drawn at 4:35–4:55, ahead of Family portraits at 4:55. Drag Car five minutes to the left.
   - Right: Car stays at 4:35, as Confetti still holds it up, or comes sooner. README says that a drag moves a block, and a move to the left can't mean later.
   - Seen: Car goes to 5:20–5:40, and Family portraits jumps ahead of it to 4:35. Car's saved start goes from 4:15 to 4:30.
   - It happens with no sideways move too. Start Family portraits at 4:00, and add 20 minutes of coverage at 4:10. Press the Family portraits bar and slip 12 pixels straight down. It goes from 4:15 to 4:35, behind the coverage.

2. **Dragging the edge of coverage that's cut short, to lengthen it, shortens it and shrinks the warning.**
   - Input: set First look to 120 minutes. It gets 2:10–3:15, and “is cut by 55 min”. Drag its right edge ten minutes to the right.
   - Right: it asks for at least the 120 minutes that were typed, and is cut by at least 55. README says to drag “its right edge to lengthen it”.
   - Seen: it's saved as 75 minutes, and “is cut by 10 min”, though it still gets 2:10–3:15. If the edge slips 12 pixels straight down instead, it's saved as 65 minutes, and the page says “Everything fits”.

3. **“Remove block” deletes portraits that another tab has added since the dialog opened, even another wedding's.**
   - Input: in tab A, start a new wedding, “Ada & Lin”, and open the Family portraits dialog. In tab B, start “Bea & Cal”, and paste three portraits into its Family portraits. In tab A, press **Remove block**.
   - Right: the dialog says that the block has changed, and Bea and Cal keep their portraits. README says that the dialog says so, and that “the Remove buttons leave another tab's changes alone”.
   - Seen: there's no notice in the dialog, and Bea and Cal's block goes, with all three portraits. A toast in tab A says so afterward, and tab B's Undo is disabled. Within one wedding, a portrait that tab B adds to Golden hour goes in the same way, and tab A's Undo brings it back.

### For the owner to decide

README allows each of these, but they could hurt.

- **Should the page say when a head start is cut short?** Start Family portraits at 4:15, when the ceremony ends, and give Nani 30 minutes. Her call is 4:15 with or without it, while People shows “30 min sooner” and nothing warns.
- **Should “except:” be read as a title?** With a group “Maya’s side”, paste “Couple with Maya’s side except: Mina”. That adds a required portrait of Mina alone, who was the one to leave out, and the dialog shows no notice. Other slips, such as “(except Mina)” or a no-break space after “except”, at least show as new guests.
- **Should an optional portrait keep everyone waiting for its guest?** Remove Golden hour, and put Drinks reception at St Mary’s at 4:15 with a new guest, Bo. Paste “Maya, Bo (optional)” into Family portraits. The whole block moves from 4:25 to 5:15, children and elderly guests too, under “Everything fits”.
- **Should one busy guest cost a whole block?** Start Drinks reception at 4:20, for 120 minutes, with Dev in it. All eight required family portraits are left out, though Dev is in just one. They're reported, but nothing names Dev as the cause.
- **Should a portrait with nobody in it give a warning?** Paste “Raj except Raj” into Golden hour. It's given time as a required portrait, under “Everything fits”.

### What else was tried, and held

- 300 random weddings with nested groups, head starts, ties, a delay and days at either end of the clock. The run sheets, losses and 2,743 calls were read from the page, and checked by a separate model for clashes, hours, silent losses, daylight, the cost of optional portraits and each call's times.
- Sunset in all 58 towns on seven dates, with clock changes among them, against NOAA's formulas. All were within two minutes but Vancouver in December 2027, where Chromium's and Node's time zone data differ by an hour.
- Files that are empty or cut short, or have a loop of groups or a wrong head start. Full storage, a browser in a far time zone, and Undo's keys inside a dialog.
- Names left half entered in a picker, wrong travel times, and a name with a formula and quotes in the spreadsheet.
- Call times and run sheets printed to PDF, with long names and with 328 calls, and People at a phone's width.
- 500 more guests in 150 more portraits, where loading and the slowest edit each took under three seconds.
