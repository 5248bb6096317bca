# Maintenance Window Painter

A page for a database administrator who has to negotiate quiet hours. Paint the downtime that each server is allowed, and it shows how long an urgent patch could be left waiting, which long jobs never fit, and which extra hour is most worth asking for.

It's written in Stet, whose pages are experimental. It has only been tried in Chromium. There's no server: your work stays in the browser, and File saves or opens a copy.

    stet run --watch    # serves it at http://127.0.0.1:8080
    stet test           # runs the tests, some of them in Chromium
    stet prove          # proves the claims
    stet release        # writes the site to site/dist

## Using it

1. Pick a brush (or press 1, 2 or 3), and drag over each server's week. The arrows, Shift and Space paint too.
2. Add standbys, dated freezes and long jobs. Say how long the patch and its undo take, and how many copies may be down at once.
3. Read the three answers. "Paint it in" tries an hour, Undo takes it back, and "Copy a message" words the request.
4. Drag along the chart to see the plan for any arrival hour, with the reason for each delay.
5. Press "Book this plan" under a job's plan, and everything else is planned around it. The Schedule lists what's booked, and "Copy the schedule" gives it as text.
6. For "same time next week?", press "Put off a week" beside the booking in the list of jobs.

## The rules

- A step is placed only where it and its undo time fit in one unbroken window.
- A plan never takes down more copies than the cluster can spare, counting every booked step that's under way, even the job's own.
- A dated freeze always overrides the weekly pattern.
- Booked steps that aren't flagged or over keep those three rules together, and no server has two at once. No plan would break that if it were booked.
- A booking never moves or vanishes unless you ask.
- A step that's put off keeps its server, its weekday, its time of day and its length. Putting off one booking never moves or removes another.
- A press that closes a menu, a list or a form never paints, books, puts off, cancels or removes what lies beneath it. Some browsers set a limit on this for lists (below).
- The clock never swaps the arrival that you chose for the worst one.
- Adding a booking or a freeze never makes the patch's figures look better.

The brief left the rest open, and this is what was decided.

- Time is in whole hours of UTC. A window may run past midnight, and from Sunday into Monday. A time shows its year unless that's this year, though the axes show none.
- Downtime needs free hours. Reduced-service work may use reduced hours too, and doesn't count as taking a copy down. So every standby may be on reduced service at once.
- A copy counts as down until its undo time is over. The main server goes last, after every standby's undo time.
- A lone server has to be patched too, so it may go down if one copy may. The page then says that the database is offline: beside the worst wait if the patch needs downtime and fits, and with any plan for downtime.
- A job takes the same time on each of its servers. Its "Could start" keeps to the bookings but reserves nothing, so two jobs' plans may overlap until one is booked.
- A wait runs from the arrival until the last server's work is done.
- The average and the share that's done within the target cover the arrivals of the next 52 weeks (8,736 hours), whatever the freezes and bookings.
- For the worst wait and the chart, arrivals are tried from now until a week after the last freeze or booked step, for 4 to 54 weeks. Plans keep to any later one.
- The chart and the plan follow the worst arrival until you choose an hour, and again after "Worst hour" or choosing other work to chart. A chosen hour that has passed gives way to the one that "Now" gives. One that's beyond the chart gives way to the chart's last, for as long as the chart doesn't reach it.
- The worst wait may not count a freeze that ends after those 54 weeks. The page warns of that beside the worst wait, with the advised hour, at the end of its copied message, with the chart and in the list of freezes. Of several, a warning names the one that starts first. A job's chart only warns of a freeze on one of the job's servers.
- The best hour is the one that lets the patch fit, or else cuts its worst wait most. Ties go to the one that lets more jobs fit, then to the lower average wait, and then to the smaller concession. That average, and "some would be done sooner", go by the same 52 weeks. A job's own waits aren't weighed.
- The page keeps responding while it searches for the best hour, and then advises on the workspace as it is by then.
- If another tab changes or removes a job or a freeze while its form is open, Save adds yours and replaces nothing, so two edits of one are both kept. If it changes the patch, or the server that a form is about, the first Save only says so, and a second goes ahead.
- No hour is painted by a click or a tap that was meant for a menu, a drop-down list or a form, either on a week or by a button such as "Paint it in". That means one that closes it, a double click's second, and any tap in the half second after. A later tap paints, and so do quick taps from one hour to the next. So does a drag, which has to go over 10 px to count as one, unless it began with a menu or a list open.
- Nor does such a click or tap book, put off, cancel or remove anything. Undo, Redo and "Start your own" ignore it too, since they could do any of those. A later one works, and so do the keys.
- The browser draws the drop-down lists. The page can only tell that one is open where the browser has CSS's `:open`, as Chromium does from version 133. In any other, a click or a tap that closes a list without a choice still acts on what it lands on, if the browser passes it to the page.
- Opening a file or starting again asks first, unless there's only the example or an empty cluster to lose. Undo goes back up to 200 steps, and lasts until the page is reloaded or another tab saves.
- A cluster has up to six servers, since the planner weighs every order of the standbys. Removing a standby removes its own jobs and freezes, and one spare copy if there's more than one.

### Bookings

- "Book this plan" fixes the steps shown, for any job and arrival hour, and says beforehand what the patch's worst wait would be. The patch can't be booked.
- A step is under way once its start has passed, until its undo time ends. A job that has one, by the clock at the press, can't be booked again. The page says so beside the button and after a press, with when the last such step ends. The booking can still be canceled or put off.
- A job has one booking at most, and booking again replaces it. Its own plan and chart keep to its steps that are under way, and ignore its others. The page reads the clock once a minute, so a plan may ignore a step for its first minute, though it can't be booked then. Every chart covers the same arrivals, though, so a job's own booking can lengthen its chart.
- Nothing is booked, and the page says so, if by the time of the press the first step's start has passed, or another tab has changed the job or which servers it's on, or has made the plan break a rule. A plan that's only no longer the soonest is still booked.
- A booked step holds its server, against work of either kind, until its undo time ends. A downtime step is also a copy down, on the main server too, and whichever servers the other work is on. Spare copies that are left over may be used.
- Every plan is the soonest that keeps to the bookings. Its row names those that took a window from its server, by holding it or by using up the spare copies. "Worst with no freezes" leaves bookings out too, and says so if there are any.
- A booked step that ends after the 54 weeks is warned of as a freeze is, and in the list of jobs. A job's chart and timeline only show or warn of a step on one of its servers or, if both are downtime, on any. The worst wait beside "Book this plan" has the warning that it would get.
- No edit moves a booking, or is refused because of one, apart from putting one off (below). It's flagged "Clashes", and still holds its hours, while a step whose undo time isn't over:
  - meets a freeze, or isn't held by its window, even in an hour that has passed;
  - is down when more copies are booked down than can be spared. Steps that are over don't count toward that;
  - or is for a job whose servers, kind or hours differ from those booked. For a job on every server, that includes a new standby or another main server. Names don't count.
- Removing a job removes its booking. Removing a standby removes that server's steps, and a booking that has no others. That flags nothing by itself, but the spare copy that goes with the standby can leave too many booked down, and then those are flagged. The standby's own jobs take their bookings along, wherever those were.
- A booking whose undo times are all over reads "Past" until it's canceled or replaced.
- The schedule lists the steps that aren't over, by their start and then in the servers' order, with the hours that were booked and today's names.

### Putting a booking off

- "Put off a week" starts each of a booking's steps 168 hours later, with the kind and hours that were booked, whatever the job needs now. The page gives the new start of the earliest step that moved.
- A step whose start has passed by the time of the press stays where it is. A booking with no other step has no button, and its place is left empty.
- Each press is saved, and is one step for Undo. Quick presses all count, so a double click on the button is two weeks. The button stays under the pointer, at any size of window. The page scrolls if what's above it changes height, and takes on a margin where it can't scroll far enough. On a small screen, the messages may still cover it.
- A booking moves even if it then meets a freeze or leaves too many copies down. It's flagged as after any edit, and so is any other that's down then. Another press can take it past the clash. Like booking again, it frees the old hours, so the patch's figures may get better.
- No server has two steps at once, and that outranks the button. If a step would land on another booking's hours on its own server, none of the steps moves, and the page names the booking that's in the way. "Plan again" can take it further.
- Nothing moves either, and the page says why, if another tab has changed or canceled that booking's steps just before the press, if the last start has only just passed, or if a step would start too late to be saved, some 400 years after the year 9999.

## What's proved

These hold for every cluster, job and arrival hour, on any call that doesn't panic. Planning and forecasting always come to an end.

**Plans**

- Every plan keeps the three rules, counting the copies that are booked down, and uses no hour for which its server is booked. It gives each server one step, none before the arrival, and the main server's last (`is_safe` in site/src/rules/plan.stet).
- No plan that keeps those rules is done sooner, whatever its order and its gaps (`is_soonest`).
- A freeze or a job applies to just the servers that it names, and a job is planned against every freeze and every other job's booking.
- Of a job's own steps, its plan keeps to just those that are under way. So no plan takes a server or a copy that work under way still needs, whichever job that's for (`plans_keep_to_work_under_way` in site/src/rules/standing.stet).
- The rows under a plan have its servers and its hours, in its order. A row blames a freeze or a booked step just when that took a window while its server waited. No window is passed up without one to blame.

**The answers**

- Each wait in the chart is that of the soonest plan for its hour. The average and the share that's done within the target come from such waits, for every hour of the next 52 weeks. "Worst with no freezes" is the longest for a week of arrivals, with no freezes or bookings.
- More freezes or bookings never give a shorter worst wait, a lower average or a larger share (`additions_never_flatter` in site/src/rules/forecast.stet). Booking a job again or putting it off frees its old hours, so the figures may then get better.
- The worst wait is the true wait for the hour that it names, and no arrival that's tried waits longer. Unless there's a freeze or a booking to warn of, nor does any later one, however far off, for the patch or for a job (`worst_wait_is_the_worst` in site/src/rules/forecast.stet).
- Once an hour is chosen, the arrival that's shown is the chart's nearest to it, whichever is the worst (`shown_arrival` in site/src/rules/forecast.stet).
- A freeze or a booking is only one to warn of if it ends over 54 weeks away and could hold up the work. Which one a warning names, and that each place shows it, is only tested.
- Work is said never to fit just when one of its servers has no window for it, or it needs downtime and no copy can be spared. Then no plan could keep the rules.
- The hours that a server is said to lack are the closed hours of one window, and no window lacks fewer.
- Of the extra hours that were tried, none scores better than the one that's advised, and each that's advised scores better than asking for nothing. Choosing which to try, and working out their scores, is only tested.

**Bookings**

- A plan is booked just when its job and that job's servers are as they were, the job has no step under way, the plan still keeps every rule, and no step starts before now or too late to be saved. Its steps then replace the job's old booking, and nothing else changes. A refusal changes nothing.
- Booking never takes a step that's under way off the schedule. The time that's given for a job under way is when the last such step ends.
- No server has two booked steps at once, whether they're flagged or not.
- The booked steps that aren't flagged or over keep the three rules together, in every hour (`unflagged_steps_keep_the_rules` in site/src/rules/standing.stet).
- A new booking has no flag, and brings none on any other (`booking_breaks_nothing`, in the same file). Putting one off can bring flags, on it and on others.
- A booking is flagged just when one of the reasons above holds, and is past just when all its undo times are over. Gathering the bookings into the page's list, and which reasons are shown, is only tested.
- A booking is put off just when it's the one that was shown, it has a step still to start, and no such step would land on another booking on its server or start too late to be saved. Those steps then move by 168 hours, and nothing else changes. The new start that's given is the earliest of theirs. A refusal changes nothing, and its reason is a true one (`put_off` in site/src/rules/workspace.stet).
- A step that's put off keeps its server, its weekday, its time of day, its kind and its hours. No other booking moves or is lost. A step that came after another of its booking's still does, so the main server stays last.
- No other edit moves a booked step. One is only lost when its job is booked again, canceled or removed, or its standby is removed. Opening a file, starting again and Undo aren't covered.
- The schedule has just the steps that aren't over, by their start. The order of ties is only tested.

**Changes**

- Painting changes that block on that server, and nothing else. "Paint it in" opens the hours that were asked for, no further than was asked, and takes nothing away.
- A freeze is only lost when it's removed, when it's replaced just as its form found it, or when its own standby is removed. Every other edit keeps it. Opening a file, starting again and Undo replace the whole workspace, and aren't covered.
- No job, freeze or booked step is for a server that isn't there, every booked step has its job, and no two of a kind share an id.
- A date and a time from 00:00 to 23:00 land on their own weekday and hour of the painted week. That a freeze which ends at 24:00 takes in all of its last day is only tested.
- "Now" is rounded up to a whole hour for planning, and down for telling which hour is under way.

The proofs stop at site/src/rules. Nothing proves that a press makes the change that you meant, that the page passes those functions the right values, or that it draws what they return.

## What's checked as it runs

- A file, or what the browser saved, is refused if it has a number out of range, a repeated id, a job, a freeze or a booked step for a server that isn't there, a booked step with no job, or two on one server at once or for one job.
- An overflow or a bad index stops that action or view with an error. It isn't proved that there are none.

## What's only tested

- That the advised hour and its runners-up are the best of all hours, and bring the gain that's promised. Tests grant every hour of every server in turn, on generated clusters of up to five.
- The ties that go to the smaller concession, and the hours that are marked as too short.
- Turning hours into text, including the dates in a plan's rows, and whether a freeze is said to be in force.
- When the page says that the only copy goes down.
- The start that's shown for a booking, the worst wait beside "Book this plan", the count of those that clash, and the copied schedule.
- When "Put off a week" is shown, what the page says after a press, and that the button stays under the pointer, in windows from 320 to 2560 px wide.
- All that's drawn, and the gestures, forms, Undo, saving and two tabs at once. Page tests read back the figures, the warnings, the chart and the timeline. Taps have only been tried on Chromium's emulated touch screen, and drop-down lists only in headless Chromium. A press that closes a list is tried on every button that the example shows once it has a booking (site/src/presses.tests).

In case a claim has misread a rule, waits are also compared with a plain model that goes an hour at a time (site/src/rules/model.tests). Its clusters have up to six servers, windows all over the week, freezes of up to three weeks, and up to 16 booked steps. Putting off is compared with such a model too, among random edits (site/src/rules/schedule.tests).

The pauses in the search for the best hour are tested with a stopwatch that stands in for a slow machine (site/src/outlook.tests). Its speed was measured by hand. Six servers with 30 to 50 freezes over a year took two to four seconds. Painted at random, with 100 freezes or more, they can take over a minute, and hold the page for up to a second at a time. A booked step costs two to three times what a freeze does. In a page test, six servers with 300 booked steps over a year took under two minutes, which is two or three seconds for each hour that's weighed.

That the last strokes outlast a killed browser was also only tried by hand.

## The code

site/src/rules has the rules, with no vars or views. Of its files, rivals.stet, shifts.stet and standing.stet are only proofs, and never run. store.stet, outlook.stet and subject.stet hold the state, presses.stet tells when a press was meant for a menu, a list or a form, and site/src/views draws it all.

It uses Stet's look, data table, undo history, dialogs, menus, toasts, tooltips, shortcuts, file button and icons. These parts were left out:

- The data table's grid, for the weeks. It edits records' fields as a spreadsheet does, and a week needs a brush.
- sortable, since the planner chooses the standbys' order.
- combobox, since the longest list of servers has six.
- zoomable, for the chart, where dragging already chooses the hour.
