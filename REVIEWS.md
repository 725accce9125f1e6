# Reviews

## 8 January 2027, at e98d4bf

I drove the built page in Chromium, and found three bugs. No proved rule was broken.

A random book of 6,000 runs, 2,000 reports and 70 activities agreed with a separate model on the
register's windows, findings and sources, the activity table, 40 reports' scores, and three clock
corrections. Its months added up. The slowest step was previewing 52,000 wind readings, at 3 s. I also
tried 20 odd or repeated sheets, damaged and hand-edited backups, half-typed dates, bad minutes,
double clicks, Escape and Back in a form, two tabs, full storage, replacing the book and getting it
back, and widths from 390 to 1300 px.

### Bugs

Each begins with a fresh sample.

**1. Importing a crew's sheet again, after its clock was corrected, logs each blast twice.** Paste
this into Import. It says "0 new, 3 already logged", so cancel.

    activity,date,start,end
    "Blasting, east pit",30/11/2026,13:14,
    "Blasting, east pit",1/12/2026,13:16,
    "Blasting, east pit",4/12/2026,13:22,

Move Blasting, east pit, from 30 Nov to 4 Dec, 10 minutes earlier. Then import the same sheet, as she
would if the crew sent its whole month so far.

- Right: still 5 blasts, 40% of which drew complaints, or else a warning. The ticket says that a moved
  run is still the same run, and SPEC.md that several reports about one event count as one.
- Seen: "3 new, 0 already logged, 0 problems". The activity CSV then has 8 blasts and 25%. A new thump
  around 1:15 pm on 1 Dec is offered that blast at both 1:06 and 1:16. Confirming the second makes it
  and report 10 two events.

**2. Ditto marks can still drop a run without a word.** Import these cells, parted by tabs. The last
line's date is left blank, as the same day's.

| activity | date | start | end | note |
|-|-|-|-|-|
| Blasting, east pit | 28/11/2026 | 13:00 | | Overburden |
| Blasting, east pit | 29/11/2026 | 01:00 | | " |
| Blasting, east pit | | 02:10 | | " |

- Right: a refusal, or a problem on line 4. README.md said that a sheet is refused if ditto marks have
  run its lines together. This one is refused if the date is filled in, and has a problem on line 4
  if the marks are taken out.
- Seen: "2 new, 0 already logged, 0 problems". The 2:10 blast becomes the 1:00 blast's note, and
  reports 7 and 8, whose windows it's in, stay unexplained.

**3. A replaced book can be lost while the page's promise still stands.** Take down a 15th report, and
choose Load the sample. The page says "Undo brings it back, but only until you close or reload the
page." Replace it, and make 50 changes, such as Reject and Take back 25 times each. Then Undo as far
as it goes.

- Right: the book of 15 reports, since the page was neither closed nor reloaded. Or else a question
  that doesn't promise that.
- Seen: Undo stops at the sample's 14, and her book is gone. After 49 changes it comes back. One
  change in another tab also ends Undo, which README.md says and the question doesn't.

### For the owner to decide

I saw each of these. They follow README.md, or it's silent, but they could hurt someone.

- **A resident can be told that the log was checked, for a time that it doesn't cover.** A report for
  20 Nov, before the sample's first run, gets "I've checked our site log for that time, and haven't
  found anything", with no notice. So does report 14, a hum on 6 Dec, once just the train crew's run
  of 7 Dec is in, or once one blast is mistyped as 2027.
- **A rejection outlasts a change of sound.** Make report 13 a hum, reject everything, and make it
  beeps again. Its draft says that nothing was found, though three runs that beep are in its window.
- **A reload doesn't ask when a save has failed.** With storage full, the warning shows, but a reload
  then drops a new report without a question.
- **Renaming an activity changes the register.** Every sent reply that named it becomes "Follow-up
  due", and a resident's name in the new name is published.
- **A sheet's new note on a logged run is dropped,** and the line counts as "already logged".
- **On the night that daylight saving ends,** a run from 2:40 to 2:10 is imported as 23½ hours with no
  warning, and so covers almost all of that day's reports.
- **A hand-edited backup can give two activities one name,** which the form refuses.
