# Reviews

## 8 January 2027, at e98d4bf

I drove the built page in Chromium, and found three bugs. No proved rule was broken.

A random book of 6,000 runs, 2,000 reports and 70 activities agreed with a separate model on the
register's windows, findings and sources, the activity table, 40 reports' scores, and three clock
corrections. Its months added up. The slowest step was previewing 52,000 wind readings, at 3 s. I also
tried 20 odd or repeated sheets, damaged and hand-edited backups, half-typed dates, bad minutes,
double clicks, Escape and Back in a form, two tabs, full storage, replacing the book and getting it
back, and widths from 390 to 1300 px.

### Bugs

Each begins with a fresh sample.

**1. Importing a crew's sheet again, after its clock was corrected, logs each blast twice.** Paste
this into Import. It says "0 new, 3 already logged", so cancel.

    activity,date,start,end
    "Blasting, east pit",30/11/2026,13:14,
    "Blasting, east pit",1/12/2026,13:16,
    "Blasting, east pit",4/12/2026,13:22,

Move Blasting, east pit, from 30 Nov to 4 Dec, 10 minutes earlier. Then import the same sheet, as she
would if the crew sent its whole month so far.

- Right: still 5 blasts, 40% of which drew complaints, or else a warning. The ticket says that a moved
  run is still the same run, and SPEC.md that several reports about one event count as one.
- Seen: "3 new, 0 already logged, 0 problems". The activity CSV then has 8 blasts and 25%. A new thump
  around 1:15 pm on 1 Dec is offered that blast at both 1:06 and 1:16. Confirming the second makes it
  and report 10 two events.

**2. Ditto marks can still drop a run without a word.** Import these cells, parted by tabs. The last
line's date is left blank, as the same day's.

| activity | date | start | end | note |
|-|-|-|-|-|
| Blasting, east pit | 28/11/2026 | 13:00 | | Overburden |
| Blasting, east pit | 29/11/2026 | 01:00 | | " |
| Blasting, east pit | | 02:10 | | " |

- Right: a refusal, or a problem on line 4. README.md said that a sheet is refused if ditto marks have
  run its lines together. This one is refused if the date is filled in, and has a problem on line 4
  if the marks are taken out.
- Seen: "2 new, 0 already logged, 0 problems". The 2:10 blast becomes the 1:00 blast's note, and
  reports 7 and 8, whose windows it's in, stay unexplained.

**3. A replaced book can be lost while the page's promise still stands.** Take down a 15th report, and
choose Load the sample. The page says "Undo brings it back, but only until you close or reload the
page." Replace it, and make 50 changes, such as Reject and Take back 25 times each. Then Undo as far
as it goes.

- Right: the book of 15 reports, since the page was neither closed nor reloaded. Or else a question
  that doesn't promise that.
- Seen: Undo stops at the sample's 14, and her book is gone. After 49 changes it comes back. One
  change in another tab also ends Undo, which README.md says and the question doesn't.

### For the owner to decide

I saw each of these. They follow README.md, or it's silent, but they could hurt someone.

- **A resident can be told that the log was checked, for a time that it doesn't cover.** A report for
  20 Nov, before the sample's first run, gets "I've checked our site log for that time, and haven't
  found anything", with no notice. So does report 14, a hum on 6 Dec, once just the train crew's run
  of 7 Dec is in, or once one blast is mistyped as 2027.
- **A rejection outlasts a change of sound.** Make report 13 a hum, reject everything, and make it
  beeps again. Its draft says that nothing was found, though three runs that beep are in its window.
- **A reload doesn't ask when a save has failed.** With storage full, the warning shows, but a reload
  then drops a new report without a question.
- **Renaming an activity changes the register.** Every sent reply that named it becomes "Follow-up
  due", and a resident's name in the new name is published.
- **A sheet's new note on a logged run is dropped,** and the line counts as "already logged".
- **On the night that daylight saving ends,** a run from 2:40 to 2:10 is imported as 23½ hours with no
  warning, and so covers almost all of that day's reports.
- **A hand-edited backup can give two activities one name,** which the form refuses.

## 8 January 2027, a second look, at 2fdc457

I drove the built page in Chromium, where the review above hadn't looked, and found four more bugs.
The first loses a report. No proved rule was broken. The code hasn't changed since that review, so its
three bugs are still open.

About 200 random decisions, replies, new reports, replacements, Undos and Redos agreed with a separate
model of Undo. With 35,000 runs, no step that I timed took over 5 s. A report that was saved half a
second before the browser was killed survived. I also tried a failed save with two tabs open, about 20
files with odd encodings, line ends and times, years of two to five digits, Ctrl+Z and repeated Escape
in forms, closing a tab in the middle of a reply, odd characters and page addresses, the log's search
and filter, and placing a home by clicking the map.

### Bugs

Each begins with a fresh sample.

**1. After a save fails in one tab, Undo there erases a report that another tab has saved.** Open the
page in tabs A and B.

1. In A, import a wind file that's too big to keep. I used 91 days of readings a minute apart, which
   is 131,040 lines. A warns that it can't save.
2. In B, take down a 15th report. B gives no warning, and still has the report after a reload.
3. In A, press Undo, to take back the import.

- Right: the book keeps its 15 reports. README.md says that Undo stops at another tab's change, and
  that no report leaves the book unless she has been asked. With a file that fits, A shows 15 reports
  after step 2, and its Undo is disabled.
- Seen: A still shows 14, and Undo asks nothing. Its warning clears, and both tabs then have 14. B says
  "There's no such report", and its Undo is disabled. Redo in A and a reload don't bring the report
  back. The backup that A's warning tells her to download doesn't have it either.

**2. In a file whose lines end in a lone CR, ditto marks drop a run without a word.** Old Macs end
lines that way, so it's rare, but the page reads such files. Save these cells, parted by tabs, and
import them by Choose a file.

| activity | date | start | end | note |
|-|-|-|-|-|
| Blasting, east pit | 29/11/2026 | 01:00 | | " |
| Blasting, east pit | 29/11/2026 | 02:10 | | " |

- Right: a refusal, which the same file gets if its lines end in LF. README.md excepts only a line
  with no readable date, as in bug 2 above, and both of these have one.
- Seen: "1 new, 0 already logged, 0 problems". The 2:10 blast becomes the 1:00 blast's note, and
  reports 7 and 8 stay unexplained.

**3. A good sheet is refused for ditto marks that it doesn't have.** Import this, whose first note has
two lines, quoted as a spreadsheet writes them.

    activity,date,start,end,note
    "Blasting, east pit",29/11/2026,02:10,,"Misfire cleared.
    Loaded on Saturday, 28/11/2026"
    Train loading,7/12/2026,04:10,05:40,

- Right: "2 new", which it says if the comma after Saturday is taken out. It's valid CSV.
- Seen: "A quote mark on line 2 runs it together with the next. Take out any ditto marks." None of the
  sheet can be imported, and leaving out that line isn't offered.

**4. The bearing diagram hides the best source under a worse one at the same place.** On the Map, put
Coal wash plant at 20° and 2.1 km, which is 100 m from the dozer. Open report 13, and confirm the dozer.

- Right: the dozer's 1 shows, since it's ranked first, is confirmed, and is what the caption describes.
  Machines often share a pit, and SPEC.md has the diagram show the ranking's reasoning.
- Seen: no 1 shows. It's under the 4 of the plant, which doesn't sound like the report. With the haul
  trucks at the dozer's place, the highlight is round their 2 while the caption is about the dozer.

### For the owner to decide

I saw each of these. They follow README.md, or it's silent, but they could hurt someone.

- **A shift with no end is imported as one moment,** like a blast, with no warning. That's what a sheet
  has if it's sent during the shift, or is cut short. Import `Coal wash plant,6/12/2026,17:00,` and any
  run on 7 Dec. Report 14, a hum from 6 pm, is then told that nothing was found.
- **An import's preview shows no dates or times,** so a misreading can't be seen before it's saved. A
  blast at `1:15` is put at 1:15 am, `1:00` to `3:00 pm` is 14 hours, and an American `12/7/2026` is in
  July. Each has "0 problems".
- **The form picks a sound from the first word that looks like one.** "I was alarmed by a huge bang",
  around 1:15 pm on 1 Dec, is saved as beeps unless she notices. The haul trucks then come first, and the
  1:16 blast "doesn't sound like it". "No bang this time, just a hum" is a thump.
- **Wind readings can fill the book.** Two years of ten-minute readings only just fit beside the
  sample. Once the book is full, new reports aren't saved, and readings can only be removed one by one.
- **A new resident at a home takes over its old reports.** Change Margaret Doyle to Sam Lee, and report
  1 reads "Sam Lee heard a thump", with a follow-up that thanks Sam for it. The activity form says that a
  change applies to the past, and the home form doesn't.
- **Two copies of the page on one host share a book.** A report taken down in /north/ is in /south/ too.
