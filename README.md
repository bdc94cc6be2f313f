# Storm Board

A web page on which a highway supervisor assigns snowplows and drivers to routes. It shows how often
each lane gets cleared once salt refills are counted, how deep the snow gets between passes, and who
could best spare a truck when one breaks down. It has no server, and saves its board in the browser.
It's written in Stet, whose pages are experimental and have been tried mostly in Chromium.

    stet run --watch    # serves it at http://127.0.0.1:8080, and needs Node 22.15 or later
    stet test           # runs the tests, many of them in Chromium
    stet prove          # proves the claims

## Using it

It opens on a made-up district. **Start over** gives you an empty one.

- **Drag trucks** between the routes and the yard. Let go anywhere on a route's card or the Yard's panel.
  Anywhere else, the truck stays where it was, and the gap that opens during the drag always shows where
  it will be. A truck's ⋯ menu moves it too, and sets its driver.
- **Press a truck's wrench** to mark it broken. A route that's late or uncovered lists the three best
  places to get a truck, and what each move would do to both roads. It also lists an empty truck that
  a free driver could take, from the yard, the route itself or a lesser route, if one would help. The
  first row's button is highlighted, and that row says "Best to spare" if it sends a truck. But a row
  that "Helps once more trucks join it" is never highlighted. Nor is one that uncovers a road for a route
  that's only late, however much it gains. Those rows keep their places and still work, and the highlight
  doesn't pass to another, so a list may have none. Every row that uncovers a road warns of it.
- **Plan the district** previews a plan for the whole board: each change, and each route before and after.
  Untick a change to leave it out. Apply makes the ticked ones, as one step to undo. Beside the button
  are the routes that are uncovered or late, by priority, and pressing one goes to its card.
- **Set the storm** with the sliders, and press a route's calculator to check its math. A finger's tap or
  sideways slide is saved when it lifts. A swipe that scrolls, or a touch that's interrupted, changes nothing.
- **Print the crew sheet,** or save the board as a file for the next shift. Ctrl+Z undoes a change.

It has these limits:

- **The first plan needs the site to be in reach,** since the planner is fetched when it's first used. If
  it can't be, the page says so.
- **The crew sheet's search matches each word in any column.** So "Route 1" also finds the other routes'
  rows that have a 1 in them.
- **A saved board that can't be read isn't offered back.** The page warns of it and shows the example, and
  the warning goes at the first change.
- **A toast can cover Apply for a few seconds,** and takes the click while it does.
- **A finger on a truck's dotted handle drags at once,** so a swipe from there doesn't scroll the page.

## How it works things out

These are the rules for what the brief leaves open.

- A **circuit** goes out and back. A **team** has one plow for each lane in one direction.
- All of a route's teams keep one pace and stay evenly spaced, so the time between passes is the
  circuit divided by the teams. A truck stands by if it has no team, or would make that time longer.
- The plows refill together, as often as the smallest hopper needs. Leftover salt isn't carried into
  the next circuit, so a salted circuit has at least one trip. A trip is driven at plowing speed, and
  is the same distance from anywhere on the route.
- Snow falls at a steady rate. An uncovered route isn't plowed at all, and gets the whole storm.
- The deepest snow is what falls between passes. It doesn't count the wait for the first pass.
- Times are rounded up to a minute, and depths to a tenth of an inch. Units are American.
- A route of the *same* priority is protected from suggestions, just as a higher one is.
- To **uncover** a road is to leave it too few plows, when it had enough. Taking a truck from a road
  that's already uncovered doesn't count.
- The best offer is one that uncovers no road, then one that restores the target, then one that helps
  at once, then one that doesn't hurt its donor. After that come the yard, the lowest priority, and
  the donor that's left with the most slack. Then comes the shortest time between passes, and last the
  board's order.
- Crewing an empty truck comes before everything if it restores the target. Otherwise it ranks among
  the offers in that same order, as a truck from the yard, wherever it's parked. Where it ties with a
  yard truck that has a driver, the truck with the driver goes first.
- The best empty truck is one that restores the target, and then one in the yard or on the route itself.
  After that come a route that's on target, the lowest priority, and the shortest time between passes.
- A road that would still be uncovered has no time between passes. So those three orders go instead by
  the shortest circuit that its plows, with the new one, would drive.
- Crew names a driver whose truck broke down on the route in need, then one who has no truck, and then
  one whose broken truck is anywhere else. Ties go by the list of drivers.
- A route's own suggestions don't move a driver out of a sound truck, or take an empty truck from a route
  that matters as much or more. They stand alone, so two routes may be offered the same truck.
- Tabs share one board, and Undo never takes back another tab's work. A tab that has missed another's
  change refuses the next one, says so and catches up, and an open form keeps what was typed. That goes for
  Undo, Redo and a stale suggestion too. A slider goes ahead, with its own setting alone, and so does a
  suggestion that isn't stale.
- If another tab gives a form's route or truck a name other than the one that the form opened with, by
  renaming it or by replacing the board, the form closes for good, saves nothing and says why. It goes
  by the name alone. So if the new board has the same name in that place, the form stays open with what
  was typed, and Save changes that route or truck.
- A suggestion is stale if another tab has changed the board so that it wouldn't be made now, with the
  same route, truck and times. One that uncovers a road is also stale once the route in need has gone
  from uncovered to plowed, or back.
- A file is refused if it has a key that the page never writes, has one twice, or lacks one that the page
  always writes. A list may be empty, and a truck's "route" and "driver" may be left out or null. It's also
  refused if its "next_id" is over 1,000,000,000,000,000. A board that reaches that limit goes on with ids
  that are free, so it can still be added to, and still opens. The board that's saved in the browser is
  held to the same rules.
- Only the forms check that names differ, so a file that was edited by hand may repeat a name.
- The crew sheet prints the rows that it shows, so a search prints only those that match, and says so.

## How it plans the district

A plan may move sound trucks between routes and from the yard, and crew empty ones. Free drivers are
named in Crew's order. Once they all have trucks, a driver may leave a sound truck for another, and the
old truck stays where it is, empty. Broken trucks stay put. A plan has two limits, which compare the
board that it starts from with the one that it ends with:

1. A route that ends late or uncovered gives a sound truck, or its driver, to another route only if that
   route outranks it and becomes covered or less late. Swaps count, and so do empty trucks. But a road
   that's already uncovered may give to an uncovered road of its own priority that ends covered.
2. A plowed road ends uncovered only if an uncovered road that outranks it ends covered.

The better plan has the fewest uncovered critical routes, then major, then local. After that come the
fewest minutes late on covered routes, in the same order, and then the fewest sound trucks whose route
or driver changes. The same board always gets the same plan. If nothing beats the board, there's no Apply.

| The board | Its plan |
|-|-|
| Up to 5 routes and 9 sound trucks | No plan within the limits is better. |
| Up to 20 routes and 50 sound trucks | No further move of one truck or driver, swap of two trucks, or whole team from the yard would improve it within the limits. The preview says that a better plan may exist, unless every route ends on target. It takes three seconds at most. |
| Larger | The same, but it may stop early, and then says so. It never hangs the page. |

- A further move is held to the limits from the board that the plan started with. So on a larger board,
  planning again after Apply may find more.
- A whole team's empty trucks may take any drivers who are free, in the yard or on that route. Teams that
  borrow trucks or drivers from other routes are tried too, but not every such team.
- No plan sends a truck to the yard, since another truck never makes a route worse.
- Where a plan crews several trucks, drivers whose trucks broke down on those routes are named first.
- A route **gets worse** if it waits longer between passes, even within its target, or is more plows short.
- A preview keeps to the board that it was made for. If that has changed since then, in any tab, Apply
  changes nothing, says so and shows a fresh plan.

### Leaving changes out

- Every new plan starts with all of its changes ticked. A truck whose change is unticked keeps its route
  and its driver, and the driver who was named for it stays put, even in a broken truck.
- The heading, the "After" figures, the marks and the warnings follow the ticks. Nothing is planned afresh,
  so a driver may still leave a sound truck when an unticked change has left another driver free.
- A driver who leaves one sound truck for another has two lines, which are ticked and unticked together.
  Either one alone would put the driver in two trucks, or in none.
- Apply can't be pressed with none ticked, or while the ticked changes break a limit or don't beat the
  board, even if no road would get worse. Those moves can still be made by hand. The preview gives the
  first reason. That and the warnings are beside Apply, in sight however long the plan is.

## What's proved

These hold for every board. The files are in site/src/rules and site/src/views.

The proofs cover the answers that the rules give, and the changes that Send, Crew, Apply and the forms ask
to have saved. The page around them is only tested: what it draws, that a button acts on the row, the ticks
or the form that's on the screen, and the saving itself. That the rules never panic isn't proved.

**Routes**

- **Plows move at the slowest one's speed.** A circuit's time is its miles at that speed, plus its trips
  to the shed (circuit.stet).
- **Refill trips are whole.** There are enough for every plow's salt, and one fewer would leave a plow
  short (circuit.stet).
- **A route is uncovered exactly when it has fewer plows than lanes.** Only sound trucks that have
  drivers count, and only full teams shorten the time between passes (service.stet).
- **No truck is counted in two lanes or two teams.** The truck that's counted in a lane is told to drive
  there, and no other truck is (service.stet, duty.stet).
- **The time between passes is the best that the route's trucks allow,** however many there are. No
  other choice of full teams that keep one pace gives a shorter one, so another truck never makes it
  longer. Which trucks stand by, when two choices tie, isn't promised (shortest_gap.stet).
- **The deepest snow is what falls between passes,** and never more than the whole storm. An uncovered
  route gets the whole storm (forecast.stet).
- **No driver is in two trucks,** and no truck has a route or a driver that has been removed (board.stet).
  A saved board or a file is checked as it's read, and refused if it breaks one of those rules or has a
  figure out of range. No change to a board takes its "next_id" past the limit.
- **Marking a truck broken changes nothing else** (board.stet).

**Suggestions** (promises.stet has their wording)

A truck *helps* a route if it leaves it fewer plows short, or gets it cleared more often. So a route that's
been helped may still be late or uncovered.

- **A suggestion never takes a truck from a route of higher or equal priority that would then miss its
  target,** and following one never puts such a route off its target (spares.stet).
- **Send names a sound truck that has a driver,** and its times for both roads are the ones that the move
  gives. It helps at once, unless it says that it needs more trucks (spares.stet).
- **Crew names a sound, empty truck,** from the yard, the route itself or a lesser route, and a driver who
  isn't in a sound truck. It helps, its times are the ones that following it gives, and every other route
  keeps its plows (crewing.stet).
- **Crew's truck restores the target if any of those empty trucks would** with that driver. No empty truck
  in the yard or on the route would help more (crewing.stet).
- **Crew names a driver whose truck broke down on that route, if there is one.** If not, it never takes
  a driver from a truck while another has none (crewing.stet).
- **A late or uncovered route gets at least one suggestion** if one truck with a driver, from the yard or a
  lesser route, would cover it or make it less late. It also gets one if a driver is free and an empty
  truck that Crew may name would help (spares.stet, crewing.stet, shortlist.stet). Which suggestions make
  the list is only tested, and that includes Crew being listed when there's also a truck to send.
- **The first suggestion never uncovers a road when another listed one uncovers none** (shortlist.stet).
- **A highlighted suggestion helps its road at once** (shortlist.stet).
- **No highlighted button uncovers a road for one that's being plowed,** even in a tab that has missed
  another's change. The first row is highlighted unless it would do that, or wouldn't help at once, and no
  other row is. A row warns of an unplowed road exactly when it uncovers one (shortlist.stet).
- **Send and Crew make their move and no other, and a stale one changes nothing** (spares.stet, crewing.stet,
  views/advice.stet).
- **"Not asked" names exactly** the other routes of higher or equal priority that have plows, and would
  miss their targets if any one were taken. No suggestion takes a truck from those routes (spares.stet).

**Plans for the district** (planning/terms.stet has their wording)

The search for a plan isn't proved. Instead, every plan that it finds is checked before it's shown, and
the check is proved to pass exactly the plans that meet the next three rules. A plan that failed would be
an error, and would never be shown (planning/proposal.stet).

- **A plan beats the board that it starts from, and keeps both limits.**
- **A route that ends late or uncovered never gives a sound truck, or its driver, straight to a lesser
  route.** It may give one to a greater route, which may give a different truck to a lesser one. A plan
  never uncovers a critical road.
- **A plan changes only the trucks' routes and drivers.** Broken trucks stay put. A driver leaves a truck
  only for another, and leaves a sound one only if nobody is left free. The old truck stays, empty.

**The preview and Apply** (planning/selection.stet, planning/preview.stet, views/district_plan.stet)

- **A truck whose change is left out keeps its route and its driver,** and a ticked one is just as the plan
  has it. Whatever is ticked, a driver who had a truck ends with one, and a broken truck stays put. That a
  tick changes no other line, but for the other end of its driver's move, is only tested.
- **The preview has every sound truck that changes, and every route,** with its time between passes or its
  missing plows, before and after the ticked changes. The marks on routes that get worse, the warnings and
  the reason for a refusal are only tested.
- **Apply gives just the board that was previewed with those ticks, or changes nothing.** It goes ahead
  exactly when the board hasn't changed since the plan was made, and the ticked changes beat it and keep
  both limits. A whole plan always beats it and keeps them.
- **No ticks let Apply uncover a critical road,** or have a route that ends late or uncovered give a sound
  truck, or its driver, straight to a lesser route.

**Forms** (views/route_form.stet, views/truck_form.stet)

- **A route's form never changes or removes a route whose name isn't the one that it opened with.** The
  same goes for a truck's form. That a form saves what was typed, and closes when it should, is only tested.

## What's only tested

- The rest of the suggestions' order, which is compared on random boards with what following each one
  does. The first is also compared with sending each truck that the priorities allow, including those
  that a route of higher or equal priority can spare.
- Suggestions that need more than one move, and ties between drivers. The choice of an empty truck is
  compared on random boards with trying each free driver in each one.
- The order of the "Not asked" list.
- That a plan is found, and how good it is. On random boards of up to three routes and four sound trucks,
  it's compared with every way of placing the trucks and drivers, and with six, with a search that skips
  nothing. On larger ones it's compared with every further move, swap and team from the yard. The order in
  which it names drivers is tested on random boards too.
- A plan's three seconds were measured by hand, and no test times them. Twenty routes and fifty trucks
  usually take under half a second in Chromium, and the hardest boards found take about one. The search
  runs as Wasm in a worker, so Cancel always works.
- The tick boxes, by mouse, keyboard and touch, and that each new plan starts with all of them ticked.
  Random ticks on random boards are compared with making the ticked changes by hand.
- The salt total, which is an estimate, and the district's other totals.
- That a board with any one key misspelled, missing or extra is refused, that one at the limit of "next_id"
  can be added to, and that whatever the page saves reads back.
- The crew sheet's lines, which are compared on random boards with the routes' figures.
- All that's on the screen: the figures as they're drawn, the moving plows, the chart, the crew sheet,
  the preview, dragging, forms, undo, saving and files. That includes each control in a tab that has
  missed another's changes.
- Where a dragged truck and its gap go, which is compared with what's under the mouse or the finger at
  random points of the page.
- Printing, in Chromium's print styles at the width of A4: the crew sheet keeps every row and column,
  even with the longest names, and has no controls. If a search has left trucks out, it says so.
- Touch, on Chromium's simulated phone: taps, menus, the sliders, dragging a truck, and that a swipe or an
  interrupted touch changes nothing.

No test can see the browser's print dialog or where the sheets break, and none uses a real phone.

## Stet's parts

It uses the starter's look, sortable, data_table, undo, uploads, icons, and the dialog, menu, tab,
toast, tooltip and shortcut widgets. It leaves out combobox, since a shed's drivers fit in a menu that
finds one by its first letters. It leaves out panes, since the yard is one card wide and goes below the
routes on a phone, and zoomable, since the road pictures have no finer detail. There's no part for
charts here, so that's plain SVG. Sortable goes by the nearest row of trucks, so views/dragging.stet steers
it to the card that's under the pointer.
