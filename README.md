# Storm Board

Storm Board is a web page on which a highway supervisor assigns snowplows and drivers to routes before a
storm. It shows how often each lane gets cleared once salt refills are counted, how deep the snow gets
between passes, and which road could best spare a truck when one breaks down. It has no server, and saves
its board in the browser.

## Try it

The page is written in Stet, and serving it needs Node 22.15 or later. Run this, and open
http://127.0.0.1:8080.

    stet run --watch

The first visit opens on a made-up district, whose five routes are all on target. Here is a breakdown,
and how to make it good.

1. Find Interstate 41. It has three lanes each way, so it needs three plows side by side. It has trucks
   101, 102 and 103, and is cleared every 64 minutes, against a target of 80.
2. Press the wrench on 103 to mark it broken. The card now says "Uncovered: 1 plow short". A route is
   *uncovered* when it has fewer plows than lanes. Nobody plows it, so it gets all 15.0 inches of the storm.
3. Read the suggestions on the card, under "Who can spare a truck?". A **Send** button moves a truck that
   has a driver. A **Crew** button puts a free driver in an empty truck. The first row says:

       109 from Mill Creek Road   Best to spare
       Interstate 41 → On target, every 78 min, 2.0 in deep
       Mill Creek Road → On target, every 121 min, 3.1 in deep

4. Press **Send 109**. All five routes are on target again. Ctrl+Z takes that back.

You can also drag trucks between the routes and the yard, or use a truck's ⋯ menu to move it and set its
driver. **Plan the district** proposes moves for the whole board at once. The sliders set the storm, and a
route's calculator shows its math. **Start over** gives you an empty board for your own district. When
you're done, print the crew sheet, or save the board as a file for the next shift.

## What's proved and what's only tested

`stet prove` proves these for every board:

- Plows side by side move at the slowest one's speed, refill trips are whole, and a route that has too few
  plows is uncovered.
- No driver is in two trucks.
- A suggestion never takes a truck from a route of higher or equal priority that would then miss its target.
- Send, Crew and Apply make just the change that was worked out for them, or none.

The search for a plan isn't proved, but a proved check has to pass each plan before it's shown.

The rest is only tested, by `stet test`, which runs many of its tests in Chromium. That includes how good a
plan is, most of the suggestions' order, and the page around the rules: what it draws, that a button acts
on the row, ticks or form on the screen, dragging, Undo, tabs, saving and printing. That the rules never
panic isn't proved. Touch is tested only on a simulated phone, and printing only in print styles at the width
of A4, so no test sees the print dialog or where the sheets break.

Each subject below lists what's proved of it, and names the files that have the claims, most of which are in
site/src/rules. A rule that isn't said to be proved is only tested.

## Limits

- Stet's pages are experimental, and have been tried mostly in Chromium.
- The first plan needs the site to be in reach, since the planner is fetched when it's first used. If it
  can't be fetched, the page says so.
- The crew sheet's search matches each word in any column. So "Route 1" also finds other routes' rows that
  have a 1 in them.
- A saved board that can't be read isn't offered back. The page warns of it and shows the example, and the
  warning goes at the first change.
- A toast can cover Apply for a few seconds.
- A finger on a truck's dotted handle drags at once, so a swipe from there doesn't scroll the page.

## The rules

A truck is *sound* if it isn't broken, and *empty* if it has no driver. A *plow* is a sound truck that has
a driver, and a driver who isn't in a sound truck is *free*. A route is *late* if the time between its
passes is over its target. The priorities are critical, major and local, and one route is *greater* or
*lesser* than another by its priority. To *uncover* a road is to leave it too few plows when it had enough,
so taking a truck from a road that's already uncovered doesn't count.

### Times and snow

A *circuit* goes out and back, and a *team* has one plow for each lane in one direction.

- A route's teams keep one pace and stay evenly spaced, so the time between passes is the circuit divided
  by the teams. A truck stands by if it has no team, or would make that time longer.
- The plows refill together, as often as the smallest hopper needs. Leftover salt isn't carried into the
  next circuit, so a salted circuit has at least one trip. A trip is driven at plowing speed, and is the
  same distance from anywhere on the route.
- Snow falls at a steady rate, and the wait for the first pass isn't counted.
- Times are rounded up to a minute, and depths to a tenth of an inch. Units are American.
- The salt for the storm is an estimate.

These are proved (circuit.stet, service.stet, shortest_gap.stet, duty.stet, forecast.stet):

- A circuit's time is its miles at the slowest plow's speed, plus its trips to the shed.
- The trips are whole. There are enough for every plow's salt, and one fewer would leave a plow short.
- A route is uncovered exactly when it has fewer plows than lanes, and only full teams shorten the time
  between passes.
- No truck is counted in two lanes or two teams. The truck that's counted in a lane is told to drive there,
  and no other truck is.
- No other choice of full teams that keep one pace gives a shorter time between passes, so another truck
  never makes it longer. Which trucks stand by, when two choices tie, isn't promised.
- The deepest snow is what falls between passes, and never more than the whole storm. An uncovered route
  gets the whole storm.

### Suggestions

A route that's late or uncovered lists the three best places to get a truck, and what each Send would do to
both roads. It also lists one Crew, if that would help. A truck *helps* a route if it leaves it fewer plows
short, or gets it cleared more often, so a route that's been helped may still be late or uncovered. Each
route's list stands alone, and two routes may be offered the same truck.

- The best Send is one that uncovers no road, then one that restores the target, then one that helps at
  once, then one that doesn't hurt the road that gives the truck. After that come the yard, the lowest
  priority, the road that's left with the most slack, the shortest time between passes, and last the
  board's order.
- A Crew comes before everything if it restores the target. Otherwise it ranks as a Send from the yard
  would, wherever its truck is parked, and loses a tie with one.
- Crew's best truck is one that restores the target, and then one in the yard or on the route itself. After
  that come a route that's on target, the lowest priority, and the shortest time between passes.
- A road that would still be uncovered has no time between passes. So those three orders go instead by the
  shortest circuit that its plows, with the new one, would drive.
- A highlighted Send says "Best to spare". Rows that aren't highlighted keep their places and still work.

These are proved (spares.stet, crewing.stet and shortlist.stet, in the words of promises.stet):

- A suggestion never takes a truck from a route of higher or equal priority that would then miss its
  target, and following one never puts such a route off its target.
- "Not asked" names exactly the other routes of higher or equal priority that have plows, and would miss
  their targets if any one were taken. No suggestion takes a truck from those routes.
- Send names a plow, and its times for both roads are the ones that the move gives. It helps at once,
  unless it says "Helps once more trucks join it".
- Crew names a free driver and a sound, empty truck from the yard, the route itself or a lesser route. It
  helps, its times are the ones that following it gives, and every other route keeps its plows.
- Crew's truck restores the target if any of those trucks would with that driver. No empty truck in the
  yard or on the route would help more.
- Crew names a driver whose truck broke down on the route in need, then one who has no truck, and only then
  one whose broken truck is anywhere else. (That ties go by the list of drivers is only tested.)
- A late or uncovered route gets at least one suggestion if one plow from the yard or a lesser route would
  cover it or make it less late. It also gets one if a driver is free and a truck that Crew may name would help.
- The first row never uncovers a road when another listed one uncovers none. A row warns of an unplowed
  road exactly when it uncovers one.
- The first row is highlighted unless it wouldn't help at once, or would uncover a road for one that's
  being plowed, however much that gains. No other row is, so a list may have no highlight. Even in a tab
  that's behind, no highlighted button uncovers a road for one that's being plowed.
- Send and Crew make their move and no other, and a stale one (see Tabs) changes nothing.

Which suggestions make the list is only tested, including that Crew is listed beside a Send. So are
suggestions that need more than one move, and the order of "Not asked". The orders are compared on random
boards with trying each move by hand.

### Plans for the district

**Plan the district** previews each change, and each route before and after. Beside that button are the
routes that are uncovered or late, by priority, and pressing one goes to its card.

A plan may move sound trucks between routes and from the yard, and crew empty ones. It never sends a truck
to the yard. Free drivers are named in Crew's order, and where a plan crews several trucks, drivers whose
trucks broke down on those routes are named first. A plan has two limits, which compare the board that it
starts from with the one that it ends with:

1. A route that ends late or uncovered gives a sound truck, or its driver, to another route only if that
   route is greater and becomes covered or less late. Swaps count, and so do empty trucks. But a road
   that's already uncovered may give to an uncovered road of its own priority that ends covered.
2. A plowed road ends uncovered only if a greater road that was uncovered ends covered.

The better plan has the fewest uncovered critical routes, then major, then local. After that come the
fewest minutes late on covered routes, in the same order, and then the fewest sound trucks whose route or
driver changes. The same board always gets the same plan. If nothing beats the board, there's no Apply.

| The board | Its plan |
|-|-|
| Up to 5 routes and 9 sound trucks | No plan within the limits is better. |
| Up to 20 routes and 50 sound trucks | No further move of one truck or driver, swap of two trucks, or whole team from the yard would improve it within the limits. The preview says that a better plan may exist, unless every route ends on target. It takes three seconds at most. |
| Larger | The same holds, but the search may stop early, and then says so. It never hangs the page, and Cancel always works. |

A further move is held to the limits from the board that the plan started with, so on a larger board,
planning again after Apply may find more. A whole team's empty trucks may take any drivers who are free, in
the yard or on that route. Teams that borrow trucks or drivers from other routes are tried too, but not
every such team.

Every plan is checked before it's shown, and one that failed would be an error. The check is proved to pass
exactly the plans that meet these rules (planning/proposal.stet, in the words of planning/terms.stet):

- The plan beats the board, and keeps both limits. So it never uncovers a critical road, and a route that
  ends late or uncovered never gives a sound truck, or its driver, straight to a lesser route. It may give
  one to a greater route, which may give a different truck to a lesser one.
- The plan changes only the trucks' routes and drivers, and broken trucks stay put. A driver leaves a truck
  only for another, and leaves a sound one only if nobody is left free. The old truck stays, empty.

That a plan is found, how good it is, and the order of its drivers are tested on random boards. With up to
three routes and six sound trucks, a plan is compared with a search that skips nothing, and on larger
boards with every further move, swap and team from the yard. The three seconds were only measured by hand.
In Chromium, 20 routes and 50 trucks usually take under half a second, and the hardest boards found take
about one second.

### The preview and Apply

Every new plan starts with all of its changes ticked. Untick a change to leave it out, and press **Apply**
to make the ticked ones, as one step to undo.

- The heading, the "After" figures, the marks and the warnings follow the ticks. A route is marked "Gets
  worse" if it waits longer between passes, even within its target, or is more plows short.
- Nothing is planned afresh for a tick. So a driver may still leave a sound truck when an unticked change
  has left another driver free.
- A driver who leaves one sound truck for another has two lines, which are ticked and unticked together.
  Either one alone would put the driver in two trucks, or in none. A tick changes no other line.
- Apply can't be pressed with none ticked, or while the ticked changes break a limit or don't beat the
  board, even if no road would get worse. Those moves can still be made by hand. The first reason and the
  warnings are beside Apply, in sight however long the plan is.
- A preview keeps to the board that it was made for. If that has changed since then, in any tab, Apply says
  so and shows a fresh plan.

These are proved (planning/selection.stet, planning/preview.stet):

- A truck whose change is left out keeps its route and its driver, and a ticked one is just as the plan has
  it. Whatever is ticked, a driver who had a truck ends with one, and a broken truck stays put. So a driver
  who was named for a truck that's left out stays put too, even in a broken truck.
- The preview has every sound truck that changes, and every route, with its time between passes or its
  missing plows, before and after the ticked changes.
- Apply gives just the board that was previewed with those ticks, or changes nothing. It goes ahead exactly
  when the board hasn't changed, and the ticked changes beat it and keep both limits, as a whole plan
  always does. So no ticks can uncover a critical road, or have a route that ends late or uncovered give a
  sound truck, or its driver, straight to a lesser route.

### Changing the board by hand

- A dragged truck goes to the route's card or the Yard's panel that it's let go on. Anywhere else, it stays
  where it was. The gap that opens during the drag always shows where it will be.
- A finger's tap or sideways slide on a slider is saved when it lifts. A swipe that scrolls, or a touch
  that's interrupted, changes nothing.
- Undo goes back up to 200 changes.
- The forms refuse a name that's already taken.

These are proved (board.stet):

- No driver is in two trucks, and no truck has a route or a driver that has been removed.
- Marking a truck broken changes nothing else.

### Tabs

Tabs share one board, and Undo never takes back another tab's work. A tab is *behind* if it has missed
another's change, as it may while it's frozen.

- A tab that's behind refuses the next change, says so and catches up, and an open form keeps what was
  typed. That goes for Undo, Redo and a stale suggestion too. A slider goes ahead, with its own setting
  alone, and so does a suggestion that isn't stale.
- A suggestion is *stale* if another tab has changed the board so that it wouldn't be made now, with the
  same route, truck and times. One that uncovers a road is also stale once the route in need has gone from
  uncovered to plowed, or back.
- If another tab gives a form's route or truck a different name, by renaming it or by replacing the board,
  the form closes for good, saves nothing and says why. It goes by the name alone. So if the new board has
  the same name in that place, the form stays open with what was typed, and Save changes that route or truck.

It's proved that a form never changes or removes a route or a truck whose name isn't the one that it opened
with (views/route_form.stet, views/truck_form.stet). That it saves what was typed, and closes when it
should, is only tested.

### Files and the saved board

A file and the board that's saved in the browser are held to the same rules.

- A board is refused if it has a key that the page never writes, has one twice, or lacks one that the page
  always writes. A list may be empty, and a truck's "route" and "driver" may be left out or null.
- It's refused if a figure is out of range, a driver is in two trucks, or a truck has a route or a driver
  that isn't on the board.
- It's refused if its "next_id" is over 1,000,000,000,000,000. A board that reaches that limit goes on with
  ids that are free, so it can still be added to, and still opens.
- Its names aren't compared, so a file that was edited by hand may repeat one.

It's proved that no change takes "next_id" past the limit (board.stet). The other rules are checked as a
board is read.

### The crew sheet

The crew sheet prints the rows that it shows, so a search prints only those that match, and says so. On
paper it keeps every column, even with the longest names, and has no controls.

## The code

In site/src, rules/ has the rules and their claims, views/ draws the page, and every change to the board
goes through board_store.stet. The tests share page_helpers.tests and rules/samples.tests. Spec functions
and slow models repeat the rules on purpose, so keep them apart from the code that they check.

The page uses Stet's starter look, sortable, data_table, undo, uploads, icons, and the dialog, menu, tab,
toast, tooltip and shortcut widgets. views/dragging.stet says how it steers sortable. It leaves out
combobox, since a shed's drivers fit in a menu that finds one by its first letters. It leaves out panes,
since the yard is one card wide and goes below the routes on a phone, and zoomable, since the road pictures
have no finer detail. Stet has no part for charts, so the chart is plain SVG.
