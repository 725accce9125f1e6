# Earshot

Earshot is a page for a mine's community liaison. It sets residents' noise reports beside the site's
log of machinery, blasts and wind, ranks what could have made each noise, and keeps the reports that
nothing explains at the top of the list. It has no server, and everything stays in the browser. It's
written in Stet, whose pages are experimental, and has only been tried in Chromium.

    stet run --watch    # serves it on this machine, and needs Node 22.15 or later
    stet prove          # proves the claims
    stet test           # runs the tests, some of which need Chromium
    stet release        # writes the site to site/dist

## Using it

The page opens on a sample fortnight at an invented mine. **Start your own book** clears that.

- **Reports.** Take down a report, however rough its time. Each possible source has a score with its
  working, and a place on the bearing diagram. Confirm one or reject them, and then copy the draft
  under **Reply**. If the facts change after you've replied, the report asks for a follow-up.
  **No follow-up needed** clears that without recording a letter. It asks again if the facts change
  again, even back to those that you sent. Where the diagram's markers overlap, the one that its
  caption describes is on top, and then a better rank lies over a worse. None is moved from its place.
- **Patterns** shows how often each activity drew complaints when it ran, and lists every event. It
  covers the whole book or a period, and downloads the public complaints register.
- **Site log** takes runs and wind readings, typed in or imported from a spreadsheet. A *run* is one
  line of the log, such as a blast or a shift on the dozer. **Correct a clock** moves several at once.
- **Map** is where homes and activities are placed, and where an activity is given its sounds.
- **Book** downloads and restores a backup. The browser has the only other copy.

A rough time becomes a *window*, which includes both of its ends and is shorter than a day.

| The resident said | The window |
|-|-|
| Around a time | 5, 15, 30, 60 or 120 minutes on each side of it, as chosen under **Give or take** |
| Before dawn | From the midnight that begins the date, to 6 am |
| Morning | 6 am to noon |
| Afternoon | Noon to 6 pm |
| Evening | 6 pm to 10 pm |
| That night | 10 pm, to 6 am the next day |
| Between two times | Just those. An earlier end is on the next day, and equal times are one minute. |

| Part of a score | Points | What earns them |
|-|-|-|
| Time | 15 to 30 | How much of the window the run fills. A blast inside it gets all 30. |
| Sound | 0, 20 or 40 | A different sound, one that's similar or can't be told, or the same. |
| Distance | 5 to 30 | How near it is, compared with how far it usually carries. |
| Wind | 0 to −15 | A point for each km/h blowing away from the home, up to 15. A wind across costs a third as much, so 5 at most. |

The weights are rules of thumb for ordering leads, and not an acoustic model. Three pairs of sounds
are similar: a hum and a rumble, a rumble and a thump, and a thump and a clatter. If the wind turned
while a run was in the window, the reading that's kindest to the report is used. With no reading
then, it's the nearest within 90 minutes. A wind costs nothing if it's under 4 km/h or comes from
within 60° of the source, and blows away from the home if it comes from 120° off or more.

## Correcting a crew's clock

Choose an activity, a first and a last date, a whole number of minutes from 1 to 720, and **Earlier**
or **Later**. Every run of that activity that begins on those dates, both included, moves by that much
at both ends, even into another day or month. The form says how many that is before it's saved. The
dates are those that the log shows now, before the correction.

A moved run keeps its note and her decisions. As with an edit, it loses its pairing with any report
whose window it leaves, and the page says how many did. A sent reply whose facts have changed asks for
a follow-up. The whole correction is one step for Undo and Redo.

A correction is refused, and nothing moves, if:

- anything is left blank, the minutes can't be used, or the last date is before the first;
- no run of that activity begins on those dates;
- a moved run would overlap, or begin in the same minute as, a run of that activity that isn't
  moving. The message names that run;
- a run would leave the calendar, which has the years 0 to 9999.

## Importing a sheet

The preview counts each line as new, already logged or a problem, and names any column that it
doesn't read. A long list of lines is cut short with a count.

A line is already logged, and changes nothing, if a run in the book has its activity and times, or had
them before any correction or edit. The preview names the lines that match only by earlier times, since
one could be a different run, which **Log a run** still takes. A backup keeps the earlier times, and
once a run is removed, its lines are new again.

**Every other line comes in as it's written.** A correction isn't applied to later lines from the same
wrong clock, so correct those too. A blast that the crew resends with times that it has never had in
the book is logged again. So is one that was corrected before the page began to keep earlier times.

A sheet can't show whether quote marks are dittos or hold a note of several lines. So whenever they
join lines, of runs or of wind, the preview gives those lines' numbers and says that any ditto marks
must come out. Nothing is imported until she agrees that they're meant as one line, and changing the
text withdraws that. A quote mark that leaves the sheet unreadable refuses all of it, and the preview
gives the joins as far as that mark. Lines may end in LF, CR LF or CR.

## Periods and the register

Patterns opens on the whole book. To choose a period, give a first and a last date, which are both
included, or press a month under **Month by month**. That table always has every month in which a
report's window or a run begins. A period is refused if a date is missing or the last is before the
first. It's kept in the page's address, so it outlasts a reload or going Back to Patterns, and
changes neither the book nor any other screen. An address whose dates can't be used shows the whole
book.

| What's counted | Where it belongs |
|-|-|
| A report | Where its window begins. Its standing comes from the whole log. |
| A run | Where it begins. It drew complaints if a report from any period is paired with it. |
| Time running | Each period has the part that's inside it, from midnight to midnight. |
| A traced event | With its run |
| An unexplained event | Where its shared time begins. Events are gathered over the whole book. |

So a period can have a report without its event, or an event without its reports. The lists show an
event if either is in the period, with all of its reporters, and mark one that's **Counted in another
period**. An activity with no run that began in the period has the share "None began".

**Download register** gives a line for each of the period's reports, by the start of its window and
then by number. It has the report's number, window, sound and finding, its confirmed source, the
lowest report number in its event, and whether it's been replied to. With a period chosen, the names
of the register and of the activity CSV end in its dates.

A register shows the book as it is on the day of the download, so a past month's can change. A later
report, pairing, reply or correction can alter its lines, so keep the file that you published.

**The register is public, and activities' names go out as they were typed.** Keep residents' names
and addresses out of them. The only change is a `'` before what a spreadsheet would run as a formula.

## The rules that it keeps

The rules and their claims are in site/src/rules. A proof is about calls that return. None covers
what's drawn, or what a form or a button passes to the rules, so page tests read back the figures,
lists and diagrams, and what the forms save.

**An activity outside a report's time window is never proposed.** It's proved that a rough time gets
the window in the table above, that a run gets the dates and times that it's given, that every
candidate is a logged run that shares a minute with the window, and that a confirmed pairing is
always with such a run, even after the report or the run is edited. Reading dates and times from a
form or a spreadsheet is only tested.

**Wind can lower a candidate's rank, but never dismisses a complaint.** It's proved that every run in
the window is listed once and can be confirmed, and that the list goes by score, with work that
sounds different last. It's proved that the wind is read and scored as described above, that it never
takes a score to zero, and that it changes no other points, no standing and no reply draft. Bearings,
distances and the exact points for time, sound and distance are only tested.

**Every report stays in the totals.** It's proved that no edit to the book removes a report, that the
unexplained, to-review and paired reports add up to all of them, and that only a confirmation makes
one paired. It's proved that an unpaired report is to review if it has a candidate that isn't rejected
and doesn't sound different, and is otherwise unexplained. It's proved that an activity's count of
reports is those paired with its runs. A period counts just its own reports, and the screen says how
many it leaves out. The CSV download is only tested.

**No report leaves the book unless she has been asked first.** Replacing the book asks, and so does
any Undo or Redo that would remove a report. That names the resident if one report would go, and
otherwise says how many. Declining changes nothing, and other steps don't ask. Undoing or redoing a
replacement removes each report that the other book doesn't have word for word, so it can ask even if
the total wouldn't fall. Which reports a step would remove is proved. Asking, and telling a replaced
book from an edited one, are only tested.

A tab that can't save says so, and keeps its changes on the screen and in its backup. It has the
browser ask before it's closed or reloaded, though a phone's may not. If another tab saves meanwhile,
the first one's Undo and Redo end there, and nothing that it does is saved over the other's work. The
two books aren't merged, so she downloads a backup, reloads, and enters what's missing. All of that is
only tested.

**Several reports about one event count as one event.** It's proved that a run is one event however
many reports are paired with it, that an activity's count is the number of its runs that have one,
and that gathering reports into events loses none. It's proved that a run is refused if it overlaps
another of that activity, or begins in the same minute.

For unexplained reports, it's proved that they're one event only if they name one sound and share a
minute, that the event's time is all that their windows share, and that no two such events could be
joined. A window that ends as another begins shares no minute here, unless it's just that minute, so
a morning thump and an afternoon thump are two events. Which event a vague report joins, if it fits
two, is only tested.

**Importing a sheet again never doubles a run, however its times have been corrected.** It's proved
that editing runs and correcting a clock keep every activity and time that a run has had, that
removing a run forgets just its own, and that an import adds no run that has any of them. That other
lines do come in, and which ones the preview names, are only tested.

**No line of a sheet is left out without the preview saying so,** unless it's blank. It's proved
that once joined lines have been found, an import changes nothing without her agreement. Finding them,
accounting for the other lines, and asking her are only tested.

**However the calendar is cut into periods, they add up to the whole book.** That's proved of their
reports, each standing and both kinds of event, and of each activity's runs, runs with complaints,
reports and minutes running. It's proved that each of these is counted where the table above says,
and that the list of months has just those in which something begins, newest first. Which events
are listed and marked, the count of reports outside the period, and keeping the period in the address
are only tested. The activity CSV rounds hours to a tenth, so several files' hours can add up to a
little more or less than the whole book's. The screen gives them to the minute.

**The register has each of the period's reports once, and leaves out residents' details.** It has no
resident's name, address or words, no letter, and no unconfirmed source. It's proved that it has one
line for each of those reports and no others, in order, and that each line has its own report's
window, sound and finding. It's proved that the only typed text in a line is the confirmed activity's
name, which nothing checks for private details. The Event and Reply columns, and writing the lines as
a CSV, are only tested.

**Correcting a clock moves all of the chosen runs, or changes nothing.** It's proved that just that
activity's runs that begin on those dates move, each by those minutes in that direction at both ends,
and that no two runs become one event logged twice. It's proved that a correction is refused exactly
if there's no such run, or one would clash with a run that stays, or would leave the calendar. Reading
the form and refusing what's blank or unusable in it, the count that it shows, and the correction
being one step to undo are only tested.

**A change to the book leaves the rest of the liaison's work alone.** It's proved that a refused change
does nothing, and that each change below touches just what's listed. Scores, standings and drafts are
worked out afresh, so editing a home or an activity can still alter those, and ask for follow-ups.

| Change | What it touches |
|-|-|
| Saving or removing a home or an activity | That record |
| Logging a run, or taking down a report | The new record |
| Editing or removing a run | That run and its earlier times, and its pairing with any report whose window it's no longer in. Giving it another activity takes back every decision on it. |
| Correcting a clock | The chosen runs' times and earlier times, and their pairings with any reports whose windows they're no longer in |
| Editing a report | What the resident said, and its pairing if the window no longer has the run |
| Confirming, rejecting or taking back | That report's decision on that run. Confirming replaces any other source. |
| Editing a reply, or marking it as sent or not | That report's draft and its latest sent reply. A sent reply can't be reopened over a draft. Marking either way ends an earlier **No follow-up needed**. |
| No follow-up needed | That report's note of the facts that need none. Its sent replies and its draft stay word for word. |
| Adding, editing or removing a wind reading | That reading. A second one for the same minute is refused. |
| Importing wind | Only the readings |
| Importing runs | Only new runs |
| Naming the site and the liaison | Those names |

It's only tested that an import brings in what the sheet says, and keeps the wind readings for other
minutes. A kind of change that's added later will need a claim of its own.

**The page's own draft never says that nothing was found until the log has reached the report.**
The log *reaches* a report once some run, of any activity, ends at or after the window's last minute.
Wind readings don't count. Until then an unexplained report gets the holding reply, as one to review
does, and both of its tabs say that the log stops short. It's still unexplained in every list and
total. The choice between the holding reply and saying that nothing was found is proved. Putting that
into the letter, and the notice, are only tested. Any later run is enough, even another crew's or one
with a mistyped date. So the draft can say that nothing was found while a crew's sheet is late, or
for a time before the log begins.

**A draft gives away no unconfirmed source, and no neighbour.** It's proved that a draft depends only
on its own report and home, the signature, and either its confirmed run and activity, or else its
standing and whether the log reaches it. That's the page's own draft. One that she has edited keeps
her words, with a warning if the facts change. That warning, the wording, and asking for a follow-up
are only tested.

**A backup that was edited by hand is checked before it's used.** A saved book or a backup is checked
as it's read, and is refused if a pairing is outside its window, if a report's home or a run's
activity is missing, or if it has earlier times for a run that's gone. A backup is also checked for a
run or a reading that's logged twice, and for a window of a day or more, and it's proved that this
check refuses exactly those. That the page's own backups always pass is only tested.

Saving and undo are only tested, and so are the guards on her work below.

- Undo and Redo keep the last 50 steps, even back to a book that was replaced, and none once another
  tab changes the book or the page is closed or reloaded. Redo also ends at her next change. Each
  question that promises a way back says so.
- The question before replacing a book can download a backup of it, and then still waits for her. If
  another tab changes the book meanwhile, she has to cancel and be asked again.
- Escape, Back and a reload ask before they drop what was typed in a form.
- A form can't be saved once another tab has changed its record. A correction's record is the runs
  that it would move.
- If the saved book can't be read, the page shows nothing else until it's replaced, and a backup is
  its text just as it was saved.

## Where the brief was silent

- A report has one sound and at most one source. A resident who heard two things makes two reports.
- A report is unexplained if all that ran in its window is rejected or sounds different. Work that
  sounds different is listed last, and can still be confirmed.
- A run that ends as a window begins is proposed, and so is one that begins as it ends.
- A confirmation or a rejection outlasts a change to the report's sound or home.
- Unexplained reports of different sounds are different events, even if the sounds are similar.
- A run is one event however long it lasts. Unexplained reports are one event if they name the same
  sound and their windows all share a minute that counts. Reports still to review aren't counted as
  events yet.
- Two runs of one activity can't overlap or begin in the same minute, since that would be one event
  logged twice. One may begin as the last ends.
- Times are the site's wall clock, with no allowance for daylight saving. On the night that it ends,
  a run from 2:40 to the second 2:10 is read as lasting 23½ hours, and a second wind reading for a
  repeated minute is refused.
- Reports can be edited but not deleted, except by Undo. An edit that parts a report from its run
  unpairs them.
- A browser keeps about 5 MB. Two years at the sample's pace come to 1.5 MB, and the page says so if
  a save fails.

## Stet's parts

It uses the starter's look, data_table, zoomable, undo, uploads, icons, dialog, toasts, tabs, menus,
tooltips and shortcuts. These might have fitted, and were left:

- combobox and MultiSelect, since a site has few enough homes and activities for a plain select, and
  five sounds are quickest as checkboxes.
- panes, since the list of reports needs just one width, and gives way to the report on a phone.
- diff_view, since a follow-up is a new letter and not a revision of the last.
- data_table's cards, for **Month by month** on a phone, since a card for each month would bury the
  rest of Patterns.
- data_table's grid, since a run's dates and times have to be checked together.
