# Storm Board

A web page on which a highway supervisor assigns snowplows and drivers to routes. It shows how often
each lane gets cleared once salt refills are counted, how deep the snow gets between passes, and who
could best spare a truck when one breaks down. It has no server, and saves its board in the browser.
It's written in Stet, whose pages are experimental and have been tried mostly in Chromium.

    stet run --watch    # serves it at http://127.0.0.1:8080, and needs Node 22.15 or later
    stet test           # runs the tests, many of them in Chromium
    stet prove          # proves the claims

## Using it

It opens on a made-up district. **Start over** gives you an empty one.

- **Drag trucks** between the routes and the yard. A truck's ⋯ menu moves it too, and sets its driver.
- **Press a truck's wrench** to mark it broken. A route that's late or uncovered lists the three best
  places to get a truck, and what each move would do to both roads. It also lists an empty truck that
  a free driver could take, if one would help. The first row's button is highlighted, and that row
  says "Best to spare" if it sends a truck.
- **Set the storm** with the sliders, and press a route's calculator to check its math.
- **Print the crew sheet,** or save the board as a file for the next shift. Ctrl+Z undoes a change.

## How it works things out

The brief leaves these open, so they're this page's choices.

- A **circuit** goes out and back. A **team** has one plow for each lane in one direction.
- All of a route's teams keep one pace and stay evenly spaced, so the time between passes is the
  circuit divided by the teams. A truck stands by if it has no team, or would make that time longer.
- The plows refill together, as often as the smallest hopper needs. Leftover salt isn't carried into
  the next circuit, so a salted circuit has at least one trip. A trip is driven at plowing speed, and
  is the same distance from anywhere on the route.
- Snow falls at a steady rate. An uncovered route isn't plowed at all, and gets the whole storm.
- Times are rounded up to a minute, and depths to a tenth of an inch. Units are American.
- A route of the *same* priority is protected from suggestions, just as a higher one is.
- The best offer is one that uncovers no road, then one that restores the target, then one that helps
  at once, then one that doesn't hurt its donor. After that come the yard, the lowest priority, and
  the donor that's left with the most slack.
- Crewing an empty truck comes before everything if it restores the target. Otherwise it ranks among
  the offers in that same order, as a truck from the yard, even if it's parked on the route that needs
  it. Where it ties with a yard truck that has a driver, the shorter time between passes goes first,
  and then the truck with the driver.
- Each route's suggestions stand alone, so two routes may be offered the same truck.

## What's proved

The rules are in site/src/rules, and these hold for every board.

- **Plows move at the slowest one's speed,** and a circuit's time is its miles at that speed and its
  trips to the shed (circuit.stet).
- **Refill trips are whole.** There are enough for every plow's salt, and one fewer would leave a plow
  short (circuit.stet).
- **A route is uncovered exactly when it has fewer plows than lanes.** Only sound trucks that have
  drivers count, and only full teams shorten the time between passes (service.stet).
- **The deepest snow** is what falls between passes, and never more than the whole storm (forecast.stet).
- **A suggestion never takes a truck from a route of higher or equal priority that would then miss its
  target,** and following one never puts such a route off its target. It names a truck that can go, and
  the times that it promises are the ones that the move gives (spares.stet, promises.stet).
- **Something is suggested** whenever one sound truck with a driver, from the yard or a lesser route,
  would cover a route or make it less late (spares.stet).
- **The first suggestion never uncovers a road when another listed one uncovers none.** To uncover a
  road is to leave it too few plows, when it had enough (shortlist.stet).
- A suggestion to crew an empty truck never takes it from another route, or a driver out of a sound
  truck (relief.stet).
- No driver is in two trucks, and no truck has a route or a driver that has been removed (board.stet).

## What's only tested

- That the trucks which stand by are the best ones to leave out. It's compared with trying every
  choice, for up to six trucks.
- The rest of the suggestions' order, which is compared on random boards with what following each one
  does, and that the first is the one highlighted.
- Suggestions that need more than one move, and finding an empty truck to crew.
- The salt total, which is an estimate, and the district's other totals.
- All that's on the screen: the figures as they're drawn, the moving plows, the chart, the crew sheet,
  dragging, forms, undo, saving and files.

Printing and touch aren't tested.

## Stet's parts

It uses the starter's look, sortable, data_table, undo, uploads, icons, and the dialog, menu, tab,
toast, tooltip and shortcut widgets. It leaves out combobox, since a shed's drivers fit in a menu that
finds one by its first letters. It leaves out panes, since the yard is one card wide and goes below the
routes on a phone, and zoomable, since the road pictures have no finer detail. There's no part for
charts here, so that's plain SVG.
