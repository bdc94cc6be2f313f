# Reviews

## 2027-01-08, at 1c870de

One small bug was found. No figure, suggestion or plan was wrong.

### What was tried

- **The built page in Chromium, against a separate model,** on 110 random boards: every card, 108
  suggestions followed and undone, 223 ticks with their figures, marks and warnings, and 70 plans applied
  and undone. All agreed.
- **The planner,** on 37,000 random boards with many ties. None panicked. On 5,000 small ones no way of
  placing the trucks was better, and on 12,000 larger ones no further move or swap was.
- **Doing things twice:** double clicks on Send, Crew, Remove, a tick box and a stale plan's Apply. Also
  Ctrl+Z under a form and under a preview, and changes from a second tab.
- **Saved work:** a file that's cut short, doubled, empty, opened twice or breaks a rule; replacing a
  board and undoing that; full storage; and a saved board that can't be read.
- **Edges:** odd numbers and names in the forms, the longest and saltiest route with the slowest and
  smallest truck, and printing 300 trucks. Planning took 0.2 s for 20 routes and 50 trucks, and 2 s for
  100 and 300. No real phone, printer or other browser was tried.

### Bugs

1. **In a tab that has missed another's change, Send, Crew, Undo and Redo are refused without a word.**
   - Input: in the example, mark 103 broken. Have another tab mark 109 and 112 broken without this one
     hearing of it, by writing the saved board as the tests' `change_unheard` does. Press "Send 109" on
     Interstate 41. "Crew 112" and Undo do the same, and so does Redo if 103's breakdown was undone first.
   - Right answer: nothing changes, and the page says so. README.md has "A tab that has missed another's
     change refuses the next one, says so and catches up", and excepts only a slider and a suggestion that
     isn't stale. A wrench in that same tab says "Another tab has changed the board, so that wasn't done."
   - What it did: it refused and caught up, with no message. The board redraws at the press, so it can
     look as if the press had worked. No data is lost.

### For the owner to decide

1. **Should the search go further when it leaves a critical road uncovered?** README.md says that a better
   plan may exist past five routes or nine sound trucks. That can be a road that's never plowed.
   - Take six critical routes with no salt. Summit (10 miles, one lane, target 110) has two 10 mph trucks,
     and Interstate (5 miles, three lanes, target 160) has none. Four more (10 miles, one lane, target 45)
     have a 30 mph truck each. The yard has a 15 and a 30 mph truck, and every truck has a driver.
   - The preview says "No better plan found", and that one may exist. With one of the four roads and its
     truck removed, it puts every road on target: the 30 goes to Summit, and the other three to Interstate.
2. **Should ticks that make no road worse be refused?** This is README.md's open question.
   - Main Street (major, 15 miles, one lane, target 50) has trucks 1 (30 mph) and 2 (10 mph, standing by).
     Farm Lane (local, 10 miles, one lane, target 130) has none, and 3 (30 mph) is in the yard. There's no
     salt. The plan sends 3 to Main Street and 2 to Farm Lane. Untick 3.
   - Main Street is 10 minutes late both before and after, and Farm Lane goes from uncovered to on target.
     Apply can't be pressed, since Main Street "would give a truck or driver to Farm Lane, and miss its own
     target". In the ticket's case 1, three of the four changes can't be left out alone.
3. **Should planning work once the connection has gone?** The planner is fetched at the first press. With
   the page open and its site out of reach, the button gives "The planner couldn't be loaded". It works
   again once the site is back. README.md doesn't mention this, and a storm is when it would happen.
4. **Should a file with a misspelled key be refused?** Only the three lists are required. Save case 1's
   board and change "is_broken" to "isbroken". It opens with no warning, with the three broken trucks
   counted as plowing and every road on target. That takes editing the file by hand.
5. **Should a saved board that can't be read be offered back?** The page warns and shows the example, but
   the warning goes for good at the first change. The old text stays in the browser, where no control
   reaches it.
6. **May a toast cover Apply?** In a window of 1280 by 800, open a long plan just after a Send. "Sent …"
   covers most of Apply until it goes, and takes the click.

## 2027-01-08, at 5871257

Two bugs were found, both in what a gesture does to the board. No figure was wrong. The code is the same
as at the last review, so its bug and its questions stand.

### What was tried

All of it was on the built page in Chromium. The phone was Chromium's simulated one, at 390 by 844.

- **Dragging** by mouse, touch and keyboard, drops on each part of a card, and Undo during a drag.
- **Touch and keys:** swipes, double taps, a held Enter, a menu of 50 drivers, and every step of the
  snowfall slider. Also double clicks on Save, Cancel, Apply and a menu's item.
- **The crew sheet:** searching, sorting, scrolling through 120 trucks on a phone, and real PDFs, printed
  in dark mode and from the middle of a long sheet.
- **Real second tabs:** one that was frozen, and one that came back by the Back button. Both caught up.
  With two scripts adding drivers at once, one was lost when two saves were 3 ms apart, which no one
  person could do.
- **Text:** files with a byte order mark or CRLF, names with quotes, emoji and Arabic, and numbers with commas.
- **Suggestions that need more than one move,** followed to their end.
- **Speed:** a slider's step took 40 ms with 20 routes and 50 trucks, and 0.4 s with 100 and 300.

### Bugs

1. **A truck that's dropped on one route's card can go to another route, or to the yard.**
   - Input A: in the example, in a window of 1280 by 800, drag 110 from Orchard Road and let go on the
     name "Mill Creek Road".
   - Input B: in the example, mark 103 broken. Drag 109 to the top of the window until the page has scrolled
     up, and let go on the name "Interstate 41".
   - Right answer: the truck goes to the route that it was dropped on, or else stays where it was. The page
     says "Drag trucks between routes". In B, that would put Interstate 41 on target, every 78 minutes.
   - What it did: in A, 110 went to Lakeshore Expressway. In B, 109 went to the yard, so Interstate 41 stayed
     uncovered and Mill Creek Road went from 63 minutes to 121. There's no message. The only sign is the gap
     that opens in the other list during the drag, in B on the far side of the window. Undo takes it back.
   - A drop on the name of any of the example's other routes went to the route above, and Summit Pass's did
     so by touch too. Drops among an uncovered route's suggestions went to the route below or to the yard,
     and 112 dropped on the list of drivers went to Interstate 41. Drops on a route's row of trucks were right.
2. **On a phone, a scroll that begins on a slider changes the storm, and saves it.**
   - Input: open the example on the phone. Put a finger on "Loading salt", three quarters of the way along its
     track and well clear of its knob, and swipe straight up to reach the routes. The three sliders span the
     first screen, near its middle.
   - Right answer: the page scrolls, and the board stays as it was, as it does for a swipe across a truck.
   - What it did: the page scrolled, and loading went from 10 minutes to 38, with no message. Interstate 41,
     Summit Pass and Lakeshore Expressway went from on target to 12, 20 and 11 minutes late. On "Snowfall",
     1.5 inches an hour became 4.2. Undo takes it back, if it's noticed. A bare slider does the same in
     this Chromium, and no real phone was tried.

### For the owner to decide

1. **Should "Best to spare" begin a team that the card won't finish?** README.md allows a Send that needs
   more trucks. In the example, set Interstate 41's target to 60. Its one row is highlighted: 109, which
   "Helps once more trucks join it". Send it. Interstate 41 is still 4 minutes late, Mill Creek Road has gone
   from 63 minutes to 121, and the card now says "No one truck that can be spared would help". Plan the
   district does find a plan from there. On a board with just those two roads, Mill Creek Road's target at
   100 and a crewed 30 mph, 10-ton truck in the yard, the same dead end is followed by "No better plan found".
2. **Should the deepest snow count the wait for the first pass?** README.md says that it doesn't, but the
   page just says "Deepest snow". The example's Orchard Road shows 2.1 inches. If its first team sets off as
   the snow begins, it reaches the end of the homeward lane after 120 minutes of plowing, when 3.0 inches
   have fallen. The more teams a long route has, the wider that difference is.
3. **Should the crew sheet's search be able to pick out a numbered route?** In the example, rename Mill Creek
   Road to "Route 1" and Orchard Road to "Route 2". A search for either lists the crews of both, since each
   word may match any column, and one in quotes finds nothing. With 15 such routes and 50 trucks, "Route 1"
   listed 36 trucks, of which four were its own. So that route's sheet can't be printed alone.
