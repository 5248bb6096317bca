# Maintenance Window Painter

A page for a database administrator who has to negotiate quiet hours. Paint the downtime that each server is allowed, and it shows how long an urgent patch could be left waiting, which long jobs never fit, and which extra hour is most worth asking for.

It's written in Stet, whose pages are experimental. It has only been tried in Chromium. There's no server: your work stays in the browser, and File saves or opens a copy.

    stet run --watch    # serves it at http://127.0.0.1:8080
    stet test           # runs the tests, some of them in Chromium
    stet prove          # proves the claims
    stet release        # writes the site to site/dist

## Using it

1. Pick a brush (or press 1, 2 or 3), and drag over each server's week. The arrows, Shift and Space paint too.
2. Add standbys, dated freezes and long jobs. Say how long the patch and its undo take, and how many copies may be down at once.
3. Read the three answers. "Paint it in" tries an hour, Undo takes it back, and "Copy a message" words the request.
4. Drag along the chart to see the plan for any arrival hour, with the reason for each delay.

## The rules

- A step is placed only where it and its undo time fit in one unbroken window.
- A plan never takes down more copies than the cluster can spare.
- A dated freeze always overrides the weekly pattern.

The brief left the rest open, and this is what was decided.

- Time is in whole hours of UTC. A window may run past midnight, and from Sunday into Monday.
- Downtime needs free hours. Reduced-service work may use reduced hours too, and doesn't count as taking a copy down.
- A copy counts as down until its undo time is over. The main server goes last, after every standby's undo time.
- A job takes the same time on each of its servers. Each job is planned by itself, so two jobs' plans may overlap.
- A wait runs from the arrival until the last server's work is done.
- Arrivals are tried from now until a week after the last freeze, for 4 to 54 weeks. Plans keep to any later freeze, and the page warns that the worst wait may not count it.
- The best hour is the one that lets the patch fit, or else cuts its worst wait most. Ties go to the one that lets more jobs fit, then to the lower average wait, and then to the smaller concession.
- If another tab changes or removes a job or a freeze while its form is open, Save adds yours and replaces nothing.
- A cluster has up to six servers, since the planner weighs every order of the standbys. Removing a standby removes its own jobs and freezes, and one spare copy if there's more than one.

## What's proved

These hold for every cluster, job and arrival hour, whenever the call returns.

- Every plan keeps the three rules. It gives each server one step, none before the arrival, and the main server's last (`is_safe` in site/src/rules/plan.stet).
- The search for a server's next window finds the first one that will do, however far off.
- The planner only says that work never fits if some server has no hour that would take it, or it needs downtime and no copy can be spared.
- The worst wait is the largest of the forecast's waits, and "100%" means that none of them is over the target. Working out those waits is only tested.
- Painting a block changes that block of a week, and no other hour of it.
- No job or freeze is for a server that isn't there, and no two of a kind share an id. A file is checked for both as it's opened.

## What's only tested

- That a plan is the soonest possible. It's compared with trying every start for every server, on generated clusters of up to five.
- That the forecast's shortcuts give the same waits as planning each hour afresh.
- The best hour, the hours that a job lacks, the average, and the reasons for delays.
- Which servers a job or a freeze applies to, and turning dates into hours. The proofs take both as given.
- All that's drawn, and the gestures, forms, Undo and saving. Page tests read back the figures, the chart and the timeline.

On a large cluster, the search for the best hour pauses to let the page respond. That was only tried by hand: six servers painted at random, with 30 freezes over a year, took about four seconds.

## The code

site/src/rules has the rules, with no vars or views. store.stet, outlook.stet and subject.stet hold the state, and site/src/views draws it.

It uses Stet's look, data table, undo history, dialogs, menus, toasts, tooltips, shortcuts, file button and icons. These parts were left out:

- The data table's grid, for the weeks. It edits records' fields as a spreadsheet does, and a week needs a brush.
- sortable, since the planner chooses the standbys' order.
- combobox, since the longest list of servers has six.
- zoomable, for the chart, where dragging already chooses the hour.
