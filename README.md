# Maintenance Window Painter

This page is for a database administrator who has to negotiate quiet hours with several teams. You paint the hours in which each server may be taken down, and add dated freezes and long jobs. The page then shows how long an urgent patch could be left waiting, which jobs never fit, and which extra hour is most worth asking for. You can also book a job, and everything else is planned around it.

There's no server. Your work stays in the browser, and the File menu saves or opens a copy. The page is written in Stet, and these commands run it from this folder:

    stet run --watch    # serves it at http://127.0.0.1:8080
    stet test           # runs the tests, some of them in Chromium
    stet prove          # proves the claims
    stet release        # writes the site to site/dist

## A walk through the example

A first visit shows an example with a main server and two standbys, and File → "Load the example" brings it back. Its freezes are dated from the current week, so you'll see these figures on any day. Only the dates differ.

1. **Read the worst wait.** An urgent patch could wait 14 d 23 h, if it arrives on a Saturday at 05:00. The plan below the chart says why: orders-main "Waits 11 d 22 h, held up by “Product launch”". With no freezes, the worst wait would be 7 d 23 h. The next panel says that 2 of 4 jobs never fit, and which hours they lack.
2. **Try the extra hour.** The page advises asking Checkout for Thu 02:00–03:00 on orders-main, and "Copy a message" words the request. Press "Paint it in", and the worst wait falls to 9 d 1 h.
3. **Plan a job.** Choose "Swap disks" in the list above the chart. You get the plan for its worst arrival, which is done 14 d 2 h later. "Now", or a drag along the chart, would give the plan for another arrival.
4. **Book it.** Under that plan, the page says "The patch's worst wait would stay at 9 d 1 h." Press "Book this plan". The Schedule now has orders-dr on a Saturday from 00:00 to 06:00, and "Copy the schedule" gives that as text.
5. **Change your mind.** "Put off a week", in the list of jobs, moves the booking to the next Saturday. Undo takes back each of these changes in turn.

For a cluster of your own, choose File → "Start an empty cluster". Pick a brush, or press 1, 2 or 3, and drag over each server's week. The arrows, Shift and Space paint too. Then add your standbys, freezes and jobs, and say how long the patch takes and how many copies may be down at once.

## The rules

A *step* is the work on one server, with the time to undo it. A *plan* has a step for each server that the patch or the job is on. A booked step is *under way* from when its start has passed until its undo time ends, and is then *over*.

### Plans

Every plan keeps three rules, and so do all the booked steps together, apart from those that are over or flagged "Clashes":

1. A step is placed only where it and its undo time fit in one unbroken window.
2. No more copies are down than the cluster can spare.
3. A dated freeze always overrides the weekly pattern.

SPEC.md gives those three, and the rest have been decided since.

- Time is in whole hours of UTC, and a window may run past midnight or from Sunday into Monday. A time shows its year unless that's this year, though the axes show none.
- Downtime needs free hours. Reduced-service work may use reduced hours too, and takes no copy down, so every standby may be on it at once.
- A step holds its server against any other work until its undo time ends, so no server ever has two at once. A step of downtime is a copy down for as long, even on the main server.
- The main server goes last, after every standby's undo time. A job takes the same time on each of its servers.
- A lone server may go down if one copy may. The page then says that the database is offline, with any plan for downtime, and beside the worst wait if the patch needs downtime and fits.
- A plan is the soonest that keeps to every freeze and booking, however far off, and may use the spare copies that are left over. Its rows name the freezes and bookings that took a window from it.
- Of a job's own booking, its plan and its chart keep only to the steps that are under way.
- A plan reserves nothing until it's booked, so two jobs' "Could start" may overlap.

### The answers

- A wait runs from the arrival until the last server's work is done.
- The worst wait and every chart cover the same arrivals: from now until a week after the last freeze or booked step, for 4 to 54 weeks. The average, the share that's done within the target and "some would be done sooner" always cover the next 52 weeks.
- Adding a booking or a freeze never makes the patch's figures look better. Booking again or putting off frees the old hours, so that can. "Worst with no freezes" leaves bookings out too, and says so if there are any.
- The best hour is the one that lets the patch fit, or else cuts its worst wait most. Ties go to the one that lets more jobs fit, then to the lower average wait, and then to the smaller concession. A job's own waits aren't weighed. The page keeps responding while it searches, and advises on the workspace as it is by the end.
- The chart and the plan follow the worst arrival until you choose an hour, and again after "Worst hour" or choosing other work to chart. A chosen hour is never swapped for the worst. While the chart doesn't reach it, the nearest hour is shown, which is "Now" if it has passed.
- A freeze or a booked step that ends after the 54 weeks is warned of in its own list, and wherever a worst wait is given: in the headline, with the advised hour and its copied message, with the chart, and beside "Book this plan". Of several, a warning names the one that starts first.
- A job's chart and timeline only show or warn of what could hold it up. That's a freeze or a step on one of its servers, or any step of downtime if the job needs downtime too.

### Bookings

- A booking never moves or vanishes unless you ask. Once all its steps are over, it reads "Past" until it's canceled or replaced.
- "Book this plan" fixes the steps that are shown, for any job and arrival, and says beforehand what the patch's worst wait would be. A job has one booking at most, so booking again replaces it. The patch can't be booked.
- A job can't be booked again while it has a step under way, by the clock at the press. The page says when the last such step ends, beside the button and after a press. The booking can still be canceled or put off.
- Nothing is booked either, and the page says so, if the first step's start has passed by the press, or if another tab has changed the job or its servers, or has made the plan break a rule. A plan that's only no longer the soonest is still booked.
- Apart from booking and putting off, no edit moves a booking or is refused because of one. Instead it's flagged "Clashes", and still holds its hours, while a step that isn't over:
  - meets a freeze, or isn't held by its window, even in an hour that has passed;
  - is down when more copies are booked down than can be spared, not counting steps that are over;
  - or is for a job whose servers, kind or hours differ from those booked. For a job on every server, that includes a new standby or another main server. Names don't count.
- The schedule lists the steps that aren't over, by their start and then in the servers' order, with the hours that were booked and today's names.

### Putting a booking off

- "Put off a week" moves each of a booking's steps by 168 hours, unless its start has passed by the press. A step keeps the server, kind and hours that were booked, whatever the job needs now, and no other booking moves. The page gives the earliest new start. A booking with no step to move has an empty space in place of the button.
- A booking moves even into a freeze or a time with too many copies down. It's then flagged, as is any other that's down at that time, and another press can take it past the clash.
- Nothing moves, and the page says why, if a step would land on another booking on its own server. The page names that booking, and "Plan again" can go past it. The same goes if another tab has just changed or canceled the booking, if its last start has just passed, or if a step would start too late to be saved.
- Each press is saved, and is one step for Undo. The button stays under the pointer at any size of window, for which the page scrolls, or takes on a margin.

### Stray presses

A click or a tap is stray if it closes a menu, a drop-down list or a form, if it's a double click's second, or if it's a tap in the half second after one of those has closed. A stray press never paints, books, puts off, cancels or removes anything. Undo, Redo and "Start your own" ignore it too, since they could do any of those.

A later press works, and so do the keys and quick taps from one hour to the next. A drag of over 10 px paints, unless it began with a menu or a list open. On "Put off a week", Undo and Redo, both halves of a double click count if the first does.

### Removing, replacing and other tabs

- Removing a job removes its booking. Removing a standby removes its freezes, its booked steps, its own jobs with their whole bookings, and one spare copy if there's more than one. Only the loss of that copy can flag a booking.
- Opening a file or starting again asks first, unless there's only the example or an empty cluster to lose.
- If another tab changes or removes a job or a freeze while its form is open, Save adds yours and replaces nothing. If it changes the patch, or the server that a form is about, the first Save only says so, and a second goes ahead.

## Limits

**Size and time**

- A cluster has up to six servers, since the planner weighs every order of the standbys.
- Work and its undo each take up to 168 hours, and the target is up to 8,760. A freeze has to end before the year 9999 does, and a booking can start up to some 400 years after that.
- The worst wait may not count a freeze or a booking that ends over 54 weeks away.
- The page reads the clock once a minute. So a plan may ignore its job's own step for that step's first minute, though it can't be booked then.
- Finding the best hour takes two to four seconds for six servers with 30 to 50 freezes over a year. With weeks that are painted at random and 100 freezes or more, it can take over a minute, and hold the page for a second or so at a time. A booked step costs two to three times what a freeze does, and 300 of them took under two minutes in a page test.

**Saving and messages**

- Undo goes back up to 200 steps, and lasts until the page is reloaded or another tab saves.
- The page can't offer back a damaged save.
- "A copy of" a server that another tab has just removed gives an untouchable week.
- A partly done booking is listed by its first step's start, even after it's put off.
- The message after putting off doesn't mention a clash.

**Browsers and screens**

- Stet's pages are experimental, and this one has only been tried in Chromium.
- The page can only tell that a drop-down list is open if the browser has CSS's `:open`, as Chromium does from version 133. In any other, a press that closes a list without a choice may still act on what it lands on.
- On a touch screen, a swipe or a pinch on a week paints, and a scroll that starts on the chart changes the arrival.
- On a small screen, the messages may cover "Put off a week". At 320 px with a scroll bar, the page overflows sideways.
- Long server names are cut short, so two can look alike.
- With forced colors, a week's hours all look the same.

## What's proved

These hold for every cluster, job and arrival, on any call that doesn't panic. The proofs stop at site/src/rules, so nothing proves that a press makes the change that you meant, that the page passes the rules the right values, or that it draws what they return.

**Plans** (plan.stet, itinerary.stet and standing.stet)

- Every plan keeps the three rules, counting booked copies, and uses no hour for which its server is booked. It gives each server one step, none before the arrival, and the main server's last. No such plan is done sooner, and planning and forecasting always come to an end.
- A freeze or a job applies to just the servers that it names. A job is planned against every freeze, every other job's booking and just those of its own steps that are under way, so no plan takes a server or a copy that work under way still needs.
- The rows under a plan have its servers and its hours, in its order. A row blames a freeze or a booked step just when that took a window while its server waited, and no window is passed up without one to blame.

**The answers** (forecast.stet, advice.stet and request.stet)

- Each wait behind the chart, the average and the share is that of the soonest plan for its hour. "Worst with no freezes" is the longest for a week of arrivals with no freezes or bookings. More freezes or bookings never improve the worst wait, the average or the share.
- The worst wait is the true wait for the hour that it names, and no arrival that's tried waits longer. Nor does any later one, unless there's a freeze or a booking to warn of, which has to end over 54 weeks away and be able to hold up the work.
- Once an hour is chosen, the arrival that's shown is the chart's nearest to it.
- Work is said never to fit just when one of its servers has no window for it, or it needs downtime and no copy can be spared. Then no plan could keep the rules. The hours that a server is said to lack are the closed hours of one window, and no window lacks fewer.
- Of the extra hours that were tried, none scores better than the one that's advised, and each that's advised scores better than asking for nothing.

**Bookings** (workspace/, schedule.stet and standing.stet)

- No server has two booked steps at once, and those that aren't flagged or over keep the three rules together. A booking is flagged, or past, just when the rules above say so.
- A plan is booked just when its job and that job's servers are as they were, the job has no step under way, the plan still keeps every rule, and no step starts before now or too late to be saved. It replaces the job's old booking, so it drops no step that's under way. It has no flag, and brings none on any other. The time that's given for a job under way is when its last such step ends.
- A booking is put off just when the rules above allow it. Its steps that are still to start then move by 168 hours, and one that came after another still does. The new start that's given is the earliest, and a refusal's reason is a true one.
- Neither of those changes anything else, and a refusal changes nothing. No other edit moves a booked step, and one is only lost when its job is booked again, canceled or removed, or its standby is removed.
- The schedule has just the steps that aren't over, by their start.

**Other edits and dates** (workspace.stet, workspace/ and calendar.stet)

- Painting changes that block on that server, and nothing else. "Paint it in" opens the hours that were asked for, no further than was asked, and takes nothing away.
- A freeze is only lost when it's removed, when it's replaced just as its form found it, or when its own standby is removed.
- No job, freeze or booked step is for a server that isn't there, every booked step has its job, and no two servers, jobs or freezes share an id.
- A date and a time from 00:00 to 23:00 land on their own weekday and hour of the painted week. "Now" is rounded up to a whole hour for planning, and down for telling which hour is under way.

Opening a file, starting again and Undo replace the whole workspace, so what's proved of the edits doesn't cover them.

## What's checked as it runs

- A file, or what the browser saved, is refused if it has a number out of range, a repeated id, anything for a server that isn't there, a booked step with no job, or two steps on one server at once or for one job.
- An overflow or a bad index stops that action or view with an error. It isn't proved that there are none.

## What's only tested

- Choosing which extra hours to try, scoring them, and the ties that go to the smaller concession. Tests grant every hour of every server in turn, on generated clusters of up to five, and expect the same advice and the same gains.
- Which freeze or booking a warning names, that each place shows it, and the warning about the only copy.
- Gathering the bookings into the page's list, the start and the reasons that are shown for each, and the count of those that clash.
- The worst wait beside "Book this plan", the order of ties in the schedule, and the copied schedule.
- Turning hours into text, whether a freeze is said to be in force, that one which ends at 24:00 takes in all of its last day, and the hours that are marked as too short.
- All that's drawn or said, and the gestures, forms, Undo, saving and two tabs at once. That includes the walk through the example, and "Put off a week" staying under the pointer in windows from 320 to 2560 px wide.
- Stray presses. One that closes a list is tried on every button that the example shows once it has a booking. Taps are only tried on Chromium's emulated touch screen, and lists in headless Chromium.
- The pauses in the search for the best hour, by a stopwatch that stands in for a slow machine.

In case a claim has misread a rule, waits are also compared with a plain model that goes an hour at a time (rules/model.tests), on up to six servers with long freezes and up to 16 booked steps. Putting off is compared with such a model too, among random edits (rules/schedule.tests). The page's speed, and that the last strokes outlast a killed browser, were only tried by hand.

## The code

Everything is in site/src, and most tests are beside the file that they test.

- rules/ has the rules, with no vars or views. workspace.stet has the saved type, and workspace/ has the edits to it. rivals.stet, shifts.stet and standing.stet are only proofs. A spec function or a slow model is kept apart from the code that it checks, however alike they look.
- store.stet, outlook.stet and subject.stet hold the state, and views/ draws it.
- presses.stet has the rule for stray presses. Read its first lines before you add a button.
- page_helpers.tests and rules/samples.tests have the helpers and the small clusters that the tests share.

The page uses Stet's look, data table, undo history, dialogs, menus, toasts, tooltips, shortcuts, file button and icons. These parts were left out:

- The data table's grid, for the weeks. It edits records' fields as a spreadsheet does, and a week needs a brush.
- sortable, since the planner chooses the standbys' order.
- combobox, since the longest list of servers has six.
- zoomable, for the chart, where dragging already chooses the hour.
