# Earshot

Earshot is a page for a mine's community liaison. It sets residents' noise reports beside the site's
log of machinery, blasts and wind, and ranks what could have made each noise. You confirm or reject
those sources, and it drafts your reply and counts how often each activity draws complaints. Reports
that nothing explains stay at the top of the list.

It has no server, and keeps everything, which it calls the *book*, in your browser. To start it, you
need Stet and Node 22.15 or later. Run this in the project's folder, and open http://127.0.0.1:8080.

    stet run --watch

The page opens on a sample fortnight at an invented mine. When you're ready, **Start your own book**
clears that. Place your homes and activities on the **Map**, and give each activity its sounds. Then
type or import the wind and the runs in the **Site log**. A *run* is one line of the log, such as a
blast or a shift on the dozer.

## From a call to the reply and the table

Try this on a fresh sample. Alan Petrie rings about reversing beeps at around 11 pm on 2 Dec 2026.

1. On **Reports**, press **New report**. Choose Alan Petrie, and type "Reversing beeps again", which
   selects **Beeps**. Give the date and the time, set **Give or take** to **Half an hour**, and save.
   The totals are now 15 reports: 3 unexplained, 4 to review and 8 paired.
2. The report opens with its *candidates*, which are the runs that were going on at that time. Each
   has a score with its working, and a place on the bearing diagram.

   | Candidate | Score |
   |-|-|
   | Dozer, north dump | 73 |
   | Excavator, west pit | 64 |
   | Haul trucks, south ramp | 61 |
   | Coal wash plant | 26 |

3. Press **Confirm** on the dozer, which pairs the report with that run.
4. Open **Reply**. Press **Copy reply**, send it by your own mail, and press **Mark as sent**. The
   draft includes this sentence.

   > The log shows “Dozer, north dump” between 9 pm on Wed 2 Dec and 4 am on Thu 3 Dec 2026, about
   > 2.7 km south-east of your home.

5. Open **Patterns**. The dozer now comes first in the table, which **Download CSV** saves.

   | Activity | Share of its runs | Runs with complaints | All runs | Time running | Reports |
   |-|-|-|-|-|-|
   | Dozer, north dump | 43% | 3 | 7 | 49 h | 3 |

## The rules that always hold

The first four are SPEC.md's. What's *proved* holds for every input, whenever the call returns. No
proof covers what's drawn, or what a form or a button passes to the rules, so tests read back the
figures, lists and diagrams, and what the forms save. The links lead to each rule's details.

**1. An activity outside a report's time window is never proposed.**

- Proved: A rough time gets its [window](#reports-and-windows), and a run gets the dates and times
  that it's given. Every candidate is a logged run that shares a minute with the window. So is every
  confirmed source, even after the report or the run is edited.
- Only tested: A form's or a spreadsheet's dates and times are read as they're written.

**2. Wind can lower a candidate's rank, but can never dismiss a complaint.**

- Proved: Every run in the window is listed once, in [order](#scores), and can be confirmed. The wind
  is read and scored as described there, and never takes a score to zero. It changes no other points,
  no standing and no reply draft.
- Only tested: Bearings, distances and the exact points for time, sound and distance are right.

**3. Every report stays in the totals.**

- Proved: No edit, decision, correction or import removes a report. Each report has the
  [standing](#pairings) that it should, and the three standings add up to all of the reports. An
  activity's count of reports is those paired with its runs.
- Only tested: The activity CSV accounts for every report.

**4. Several reports about one event count as one event.**

- Proved: Paired and unexplained reports are gathered into [events](#events) as described there, and
  none is lost. An activity's count of events is the number of its runs that have a report. A run
  that would log an event twice is refused.
- Only tested: A vague report that fits two unexplained events joins the earlier one.

**5. No report leaves the book unless you've been asked first.**

- Proved: The page finds exactly the reports that an [Undo or Redo](#undo-and-replacing-the-book)
  would remove.
- Only tested: It asks, and it tells a replaced book from an edited one. The rest of Undo, and all of
  [saving](#saving-and-other-tabs), work as described there.

**6. Importing a sheet again never doubles a run, however its times have been corrected or edited.**

- Proved: Edits and corrections keep every activity and time that a run has had, and removing a run
  forgets just its own. An [import](#importing-a-sheet) adds no run that has any of them.
- Only tested: The other lines come in as the sheet gives them, and the preview names the right ones.

**7. No line of a sheet is left out without the preview saying so, unless it's blank.**

- Proved: Once joined lines have been found, an import changes nothing without your agreement.
- Only tested: The page finds them, asks you, and accounts for the other lines.

**8. However the calendar is cut into periods, they add up to the whole book.**

- Proved: That's true of their reports, each standing and both kinds of event, and of each activity's
  runs, runs with complaints, reports and minutes running. Each is counted
  [where it belongs](#periods-and-the-register). The right months are listed, in order.
- Only tested: The right events are listed and marked, the reports outside the period are counted,
  and the period is kept in the address.

**9. The register has each of the period's reports once, and leaves out residents' details.**

- Proved: It has one line for each of those reports and no others, in order, with that report's
  window, sound and finding. The only typed text in a line is the confirmed activity's name. So it has
  no resident's name, address or words, no letter, and no unconfirmed source.
- Only tested: The Event and Reply columns are right, and the CSV says what the lines do.

**10. Correcting a clock moves all of the chosen runs, or changes nothing.**

- Proved: Just the [chosen runs](#correcting-a-crews-clock) move, each by the chosen amount, and no
  two become one event that's logged twice. A correction is refused exactly if there's no such run,
  or one would clash or leave the calendar.
- Only tested: The form refuses what's blank or unusable, passes on the rest and shows the right
  count. The correction is one step to undo.

**11. A change to the book leaves the rest of your work alone.**

- Proved: A refused change does nothing, and each change touches just
  [what's listed for it](#what-each-change-touches).
- Only tested: Importing wind keeps the readings for other minutes.

**12. The page's own draft never says that nothing was found until the log reaches the report.**

- Proved: The page chooses between the holding reply and that answer as [Replies](#replies) says.
- Only tested: That choice goes into the letter, and the report says that the log stops short.

**13. The page's own draft gives away no unconfirmed source, and no neighbour.**

- Proved: A draft depends only on its own report and home, the signature, and either its confirmed
  run and activity, or else its standing and whether the log reaches it.
- Only tested: The wording is right, and the page warns you or asks for a follow-up when facts change.

**14. A backup that was edited by hand is checked before it's used.**

- Checked on every read: A saved book or a backup is refused if a pairing is outside its window, a
  report's home or a run's activity is missing, or it has earlier times for a run that's gone.
- Proved: A further check refuses a backup exactly if it logs a run or a reading twice, or has a
  window of a day or more.
- Only tested: The page's own backups always pass.

## How the page works

### Reports and windows

A report has one sound, so a resident who heard two things makes two reports. It can be edited, but
not deleted except by Undo. Its rough time becomes a *window*, which is shorter than a day and includes
both ends. So a run that ends as the window begins is proposed, and so is one that begins as it ends.

| The resident said | The window |
|-|-|
| Around a time | 5, 15, 30, 60 or 120 minutes on each side of it, as chosen under **Give or take** |
| Before dawn | From the midnight that begins the date, to 6 am |
| Morning | 6 am to noon |
| Afternoon | Noon to 6 pm |
| Evening | 6 pm to 10 pm |
| That night | 10 pm, to 6 am the next day |
| Between two times | Just those. An earlier end is on the next day, and equal times are one minute. |

### Scores

Candidates go by score, but work that sounds different is listed last.

| Part of a score | Points | What earns them |
|-|-|-|
| Time | 15 to 30 | How much of the window the run fills. A blast inside it gets all 30. |
| Sound | 0, 20 or 40 | A different sound, one that's similar or can't be told, or the same. |
| Distance | 5 to 30 | How near it is, compared with how far it usually carries. |
| Wind | 0 to −15 | A point for each km/h blowing away from the home, up to 15. A wind across costs a third as much, so 5 at most. |

Three pairs of sounds are similar: a hum and a rumble, a rumble and a thump, and a thump and a clatter.

If the wind turned while a run was in the window, the reading that's kindest to the report is used.
With no reading then, it's the nearest within 90 minutes. A wind costs nothing if it's under 4 km/h or
comes from within 60° of the source, and blows away from the home if it comes from 120° off or more.

Where the diagram's markers overlap, the one that its caption describes is on top, and then a better
rank lies over a worse. None is moved from its place.

### Pairings

Each report has one of three *standings*. It's **paired** only once you confirm a candidate. Until
then it's **to review** if it has a candidate that isn't rejected and doesn't sound different, and
otherwise it's **unexplained**.

A report has at most one source, so confirming another replaces the first. Work that sounds different
can still be confirmed. Your decisions outlast a change to the report's sound or home.

A report loses its pairing if its run is removed, or if an edit or a correction takes that run out of
its window. The page says how many did. Giving a run another activity takes back every decision on it.

### Events

A run is one event, however long it lasts and however many reports are paired with it. So two runs of
one activity can't overlap or begin in the same minute, though one may begin as the last ends.

Unexplained reports are one event only if they name the very same sound and their windows all share a
minute. The event's time is all that they share, and no two events are left that could be joined. A
window that ends as another begins shares no minute here, unless it's just that minute, so a morning
thump and an afternoon thump are two events. Reports that are still to review aren't events yet.

### Replies

A report that's to review gets a holding reply. So does an unexplained one until the log *reaches* it,
which is when some run, of any activity, ends at or after the window's last minute. Wind readings
don't count. Meanwhile both of the report's tabs say that the log stops short, and it's still
unexplained in every list and total. After that, the draft says that nothing was found.

A draft that you've edited keeps your words, with a warning if the facts change. If they change after
you've replied, the report asks for a follow-up. **No follow-up needed** clears that without recording
a letter. It asks again if the facts change again, even back to those that you sent.

### Correcting a crew's clock

In the Site log, press **Correct a clock**. Choose an activity, a first and a last date, a whole number
of minutes from 1 to 720, and **Earlier** or **Later**. Every run of that activity that now begins on
those dates, both included, moves by that much at both ends, even into another day or month. The form
says how many that is before it's saved. A correction is refused if:

- anything is left blank, the minutes can't be used, or the last date is before the first;
- no run of that activity begins on those dates;
- a moved run would clash with one of that activity that isn't moving, which the message names;
- a run would leave the calendar, which has the years 0 to 9999.

### Importing a sheet

The preview counts each line as new, already logged or a problem, and names any column that it doesn't
read. A long list of lines is cut short with a count. Lines may end in LF, CR LF or CR.

A line is already logged, and changes nothing, if a run in the book has its activity and times, or had
them before any correction or edit. The preview names the lines that match only by earlier times, since
one could be a different run, which **Log a run** still takes. A backup keeps the earlier times, and
once a run is removed, its lines are new again. Every other line comes in as it's written.

A sheet can't show whether quote marks are dittos or hold a note of several lines. So whenever they
join lines, of runs or of wind, the preview gives those lines' numbers and says that any ditto marks
must come out. Nothing is imported until you agree that they're meant as one line, and changing the
text withdraws that. A quote mark that leaves the sheet unreadable refuses all of it, and the preview
gives the joins as far as that mark.

### Periods and the register

Patterns opens on the whole book. To choose a period, give a first and a last date, which are both
included, or press a month under **Month by month**. That table always has every month in which a
report's window or a run begins, newest first. A period is refused if a date is missing or the last is
before the first. It's kept in the page's address, so it outlasts a reload or going Back to Patterns,
and changes neither the book nor any other screen. An address whose dates can't be used shows the
whole book.

| What's counted | Where it belongs |
|-|-|
| A report | Where its window begins. Its standing comes from the whole log. |
| A run | Where it begins. It drew complaints if a report from any period is paired with it. |
| Time running | Each period has the part that's inside it, from midnight to midnight. |
| An event that's traced to a run | With its run |
| An unexplained event | Where its shared time begins. Events are gathered over the whole book. |

So a period can have a report without its event, or an event without its reports. Patterns lists an
event if either is in the period, with all of its reporters, and marks one that's **Counted in another
period**. The screen says how many reports are outside the period. An activity with no run that began
in it has the share "None began".

**Download register** gives the public complaints register, whose lines go by the start of the window
and then by number. Each has the report's number, window, sound and finding, its confirmed source, the
lowest report number in its event, and whether it's been replied to. With a period chosen, the names
of the register and of the activity CSV end in its dates.

### What each change touches

Scores, standings and drafts are worked out afresh, so any change can also alter those.

| Change | What it touches |
|-|-|
| Saving or removing a home or an activity | That record |
| Logging a run, or taking down a report | The new record |
| Editing or removing a run | That run, its earlier times, and the decisions that it loses under [Pairings](#pairings) |
| Correcting a clock | The chosen runs' times and earlier times, and any pairings that they lose. Their notes and your other decisions stay. |
| Editing a report | What the resident said, and any pairing that it loses |
| Confirming, rejecting or taking back | That report's decision on that run, and any source that it replaces |
| Editing a reply, or marking it as sent or not | That report's draft and its latest sent reply. A sent reply can't be reopened over a draft. Marking either way ends an earlier **No follow-up needed**. |
| No follow-up needed | That report's note of the facts that need none. Its sent replies and its draft stay word for word. |
| Adding, editing or removing a wind reading | That reading. A second one for the same minute is refused. |
| Importing wind | Only the readings |
| Importing runs | Only new runs |
| Naming the site and the liaison | Those names |

### Undo, and replacing the book

Undo and Redo keep the last 50 steps, even back to a book that was replaced. They keep none once
another tab changes the book, or the page is closed or reloaded. Redo also ends at your next change.
Each question that promises a way back says so.

A step that would remove a report asks first, and other steps don't. The question names the resident
if one report would go, and otherwise says how many. Declining changes nothing. Undoing or redoing a
replacement removes each report that the other book doesn't have word for word, so it can ask even if
the total wouldn't fall.

Replacing the book always asks. That question can download a backup, and then still waits for you. If
another tab changes the book meanwhile, you have to cancel and be asked again.

### Saving, and other tabs

The **Book** menu downloads and restores a backup. The browser has the only other copy.

- Escape, Back and a reload ask before they drop what you typed in a form.
- A form can't be saved once another tab has changed its record, or the runs that it would move.
- A tab that can't save says so, and keeps its changes on the screen and in its backup. It has the
  browser ask before it's closed or reloaded. If another tab saves meanwhile, nothing that the first
  does is saved over that work.
- If the saved book can't be read, the page shows nothing else until it's replaced, and a backup is
  its text just as it was saved.

## Limits

### In reports and replies

- The scores are rules of thumb for ordering leads, and not an acoustic model.
- The form suggests a sound from the first word that looks like one, so check it. It takes "I was
  alarmed by a huge bang" for beeps, and "No bang this time, just a hum" for a thump.
- Any later run makes the log reach a report, even another crew's or one with a mistyped date. So a
  draft can say that nothing was found while a crew's sheet is late, or for a time before the log begins.
- If you reject a report's candidates and then change its sound, its draft can say that nothing was
  found although one of them makes the new sound.
- Giving a home a new resident gives them its old reports, with follow-ups that thank them, and the
  form doesn't warn you. Add a new home instead.

### In the log

- An import's preview shows no dates or times, so a misreading can't be seen before it's saved. `1:15`
  is 1:15 am, `1:00` to `3:00 pm` is 14 hours, and an American `12/7/2026` is in July.
- A shift with no end is imported as one moment, like a blast, with no warning. A report from later in
  that shift can then be told that nothing was found.
- A sheet's new note on a line that's already logged is dropped.
- A correction isn't applied to later lines from the same wrong clock, so correct those too. A blast
  that's resent with times that it has never had in the book is logged again. So is one that was
  corrected before the page began to keep earlier times.
- Times are the site's wall clock, with no allowance for daylight saving. On the night that it ends, a
  run from 2:40 to the second 2:10 is read as 23½ hours with no warning, and so is proposed for most of
  that day's reports. A second wind reading for a repeated minute is refused.

### In the downloads

- **The register is public, and nothing checks activities' names for private details.** Keep residents'
  names and addresses out of them. They go out as typed, but for a `'` before what a spreadsheet would
  run as a formula.
- A register shows the book as it is on the day of the download, so keep the file that you published.
  A later report, pairing, reply, edit or correction can alter a past month's lines. Renaming an
  activity changes its name there, and makes every sent reply that named it "Follow-up due".
- The activity CSV rounds hours to a tenth, so several files' hours can add up to a little more or less
  than the whole book's. The screen gives them to the minute.

### In the browser

- Stet's pages are experimental, and this one has only been tried in Chromium.
- A browser keeps about 5 MB. Two years at the sample's pace come to 1.5 MB, but two years of ten-minute
  wind readings only just fit. Once it's full, new reports aren't saved, and readings can only be
  removed one by one.
- If one tab can't save and another does, their books aren't merged. Download a backup from the first,
  reload it, and enter what's missing.
- On a phone, the can't-save warning covers the navigation, and the browser may not ask before a reload.
- Two copies of the page on one host share one book, even in different folders.
- A backup that was edited by hand can give two activities one name, which the form would refuse.

## For the next programmer

    stet prove      # proves the claims
    stet test       # runs the tests, some of which need Chromium
    stet release    # writes the site to site/dist

The code is in site/src, with each file's tests beside it.

- rules/ has the rules and their claims, and no views. rules/book/ has the changes to the map, the
  log, the reports and the replies. A new kind of change needs a claim of all that it touches.
- desk.stet has the open book and its shared figures. Screens change it through desk/changes.stet, and
  desk/saving.stet says why no tab erases another's report.
- reports/, patterns/, log/ and places/ are the four screens. Their forms share forms.stet and
  form_dialog.stet, and their tests share browsing.tests.

A *correction* always moves a crew's clock, and an ordinary change to a record is an *edit*.

### Stet's parts

The page uses the starter's look, data_table, zoomable, undo, uploads, icons, dialog, toasts, tabs,
menus, tooltips and shortcuts. These might have fitted, and were left:

- combobox and MultiSelect, since a site has few enough homes and activities for a plain select, and
  five sounds are quickest as checkboxes.
- panes, since the list of reports needs just one width, and gives way to the report on a phone.
- diff_view, since a follow-up is a new letter and not a revision of the last.
- data_table's cards, for **Month by month** on a phone, since a card for each month would bury the
  rest of Patterns.
- data_table's grid, since a run's dates and times have to be checked together.
