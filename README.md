# Earshot

Earshot is a page for a mine's community liaison. It sets residents' noise reports beside the site's
log of machinery, blasts and wind, ranks what could have made each noise, and keeps the reports that
nothing explains at the top of the list. It has no server, and everything stays in the browser. It's
written in Stet, whose pages are experimental, and has only been tried in Chromium.

    stet run --watch    # serves it on this machine, and needs Node 22.15 or later
    stet prove          # proves the claims
    stet test           # runs the tests, some of which need Chromium
    stet release        # writes the site to site/dist

## Using it

The page opens on a sample fortnight at an invented mine. **Start your own book** clears that.

- **Reports.** Take down a report, however rough its time. Each possible source has a score with its
  working, and a place on the bearing diagram. Confirm one or reject them, and then copy the draft
  under **Reply**. If the facts change after you've replied, the report asks for a follow-up.
- **Patterns** shows how often each activity drew complaints when it ran, and lists every event.
- **Site log** takes runs and wind readings, typed in or imported from a spreadsheet. A *run* is one
  line of the log, such as a blast or a shift on the dozer.
- **Map** is where homes and activities are placed, and where an activity is given its sounds.
- **Book** downloads and restores a backup. The browser has the only other copy.

A rough time becomes a *window*, which includes both of its ends and is shorter than a day.

| The resident said | The window |
|-|-|
| Around a time | 5, 15, 30, 60 or 120 minutes on each side of it, as chosen under **Give or take** |
| Before dawn | From the midnight that begins the date, to 6 am |
| Morning | 6 am to noon |
| Afternoon | Noon to 6 pm |
| Evening | 6 pm to 10 pm |
| That night | 10 pm, to 6 am the next day |
| Between two times | Just those. An earlier end is on the next day, and equal times are one minute. |

| Part of a score | Points | What earns them |
|-|-|-|
| Time | 15 to 30 | How much of the window the run fills. A blast inside it gets all 30. |
| Sound | 0, 20 or 40 | A different sound, one that's similar or can't be told, or the same. |
| Distance | 5 to 30 | How near it is, compared with how far it usually carries. |
| Wind | 0 to −15 | A point for each km/h blowing away from the home, or a third of that across. |

Three pairs of sounds are similar: a hum and a rumble, a rumble and a thump, and a thump and a clatter.
The weights are rules of thumb for ordering leads, and not an acoustic model. If the wind turned
while a run was in the window, the reading that's kindest to the report is used. With no reading
then, it's the nearest within 90 minutes. A wind costs nothing if it's under 4 km/h or comes from
within 60° of the source, and blows away from the home if it comes from 120° off or more.

## The rules that it keeps

The rules and their claims are in site/src/rules. A proof is about calls that return, and none
covers what's drawn, so page tests read the figures, lists and diagrams back.

**An activity outside a report's time window is never proposed.** It's proved that every candidate
is a logged run that shares a minute with the window, and that a confirmed pairing is always with
such a run, even after the report or the run is edited. Turning a rough time into a window, and
reading times from a form or a spreadsheet, are only tested.

**Wind can lower a candidate's rank, but never dismisses a complaint.** It's proved that every run in
the window is listed and can be confirmed, that wind takes from 0 to 15 points and never all of them,
and that it changes neither a report's standing nor its reply draft. Bearings, the choice of a
reading and the exact points are only tested.

**Every report stays in the totals.** It's proved that no edit to the book removes a report, that the
unexplained, to-review and paired reports add up to all of them, and that only a confirmation makes
one paired. Telling "unexplained" from "to review" by the sound is only tested, as are the table's
count of reports and the CSV download. Undo can take back a report that was just entered, and the
whole book can be replaced after a warning.

**Several reports about one event count as one event.** It's proved that no run is two events, that an
activity's count is the number of its runs that have a confirmed report, that a further report about
such a run adds nothing to it, and that gathering reports into events loses none. Which unexplained
reports go together, and refusing a run that's logged twice, are only tested.

Saving, backups, undo, importing and the wording of replies are only tested.

## Where the brief was silent

- A report has one sound and at most one source. A resident who heard two things makes two reports.
- A report is unexplained if all that ran in its window is rejected or sounds different. Work that
  sounds different is listed last, and can still be confirmed.
- A run is one event however long it lasts. Unexplained reports are one event if they name the same
  sound and their windows all share a minute. Reports still to review aren't counted as events yet.
- Two runs of one activity can't overlap or begin in the same minute, since that would be one event
  logged twice. One may begin as the last ends.
- Times are the site's wall clock, so a run's length ignores a change to or from daylight saving.
- Reports can be edited but not deleted. An edit that parts a report from its run unpairs them.
- A browser keeps about 5 MB. Two years at the sample's pace come to 1.5 MB, and the page says so if
  a save fails.

## Stet's parts

It uses the starter's look, data_table, zoomable, undo, uploads, icons, dialog, toasts, tabs, menus,
tooltips and shortcuts. These might have fitted, and were left:

- combobox and MultiSelect, since a site has few enough homes and activities for a plain select, and
  five sounds are quickest as checkboxes.
- panes, since the list of reports needs just one width, and gives way to the report on a phone.
- diff_view, since a follow-up is a new letter and not a revision of the last.
- data_table's grid, since a run's dates and times have to be checked together.
