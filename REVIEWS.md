# Reviews

## 2027-01-08, at 1c870de

One small bug was found. No figure, suggestion or plan was wrong.

### What was tried

- **The built page in Chromium, against a separate model,** on 110 random boards: every card, 108
  suggestions followed and undone, 223 ticks with their figures, marks and warnings, and 70 plans applied
  and undone. All agreed.
- **The planner,** on 37,000 random boards with many ties. None panicked. On 5,000 small ones no way of
  placing the trucks was better, and on 12,000 larger ones no further move or swap was.
- **Doing things twice:** double clicks on Send, Crew, Remove, a tick box and a stale plan's Apply. Also
  Ctrl+Z under a form and under a preview, and changes from a second tab.
- **Saved work:** a file that's cut short, doubled, empty, opened twice or breaks a rule; replacing a
  board and undoing that; full storage; and a saved board that can't be read.
- **Edges:** odd numbers and names in the forms, the longest and saltiest route with the slowest and
  smallest truck, and printing 300 trucks. Planning took 0.2 s for 20 routes and 50 trucks, and 2 s for
  100 and 300. No real phone, printer or other browser was tried.

### Bugs

1. **In a tab that has missed another's change, Send, Crew, Undo and Redo are refused without a word.**
   - Input: in the example, mark 103 broken. Have another tab mark 109 and 112 broken without this one
     hearing of it, by writing the saved board as the tests' `change_unheard` does. Press "Send 109" on
     Interstate 41. "Crew 112" and Undo do the same, and so does Redo if 103's breakdown was undone first.
   - Right answer: nothing changes, and the page says so. README.md has "A tab that has missed another's
     change refuses the next one, says so and catches up", and excepts only a slider and a suggestion that
     isn't stale. A wrench in that same tab says "Another tab has changed the board, so that wasn't done."
   - What it did: it refused and caught up, with no message. The board redraws at the press, so it can
     look as if the press had worked. No data is lost.

### For the owner to decide

1. **Should the search go further when it leaves a critical road uncovered?** README.md says that a better
   plan may exist past five routes or nine sound trucks. That can be a road that's never plowed.
   - Take six critical routes with no salt. Summit (10 miles, one lane, target 110) has two 10 mph trucks,
     and Interstate (5 miles, three lanes, target 160) has none. Four more (10 miles, one lane, target 45)
     have a 30 mph truck each. The yard has a 15 and a 30 mph truck, and every truck has a driver.
   - The preview says "No better plan found", and that one may exist. With one of the four roads and its
     truck removed, it puts every road on target: the 30 goes to Summit, and the other three to Interstate.
2. **Should ticks that make no road worse be refused?** This is README.md's open question.
   - Main Street (major, 15 miles, one lane, target 50) has trucks 1 (30 mph) and 2 (10 mph, standing by).
     Farm Lane (local, 10 miles, one lane, target 130) has none, and 3 (30 mph) is in the yard. There's no
     salt. The plan sends 3 to Main Street and 2 to Farm Lane. Untick 3.
   - Main Street is 10 minutes late both before and after, and Farm Lane goes from uncovered to on target.
     Apply can't be pressed, since Main Street "would give a truck or driver to Farm Lane, and miss its own
     target". In the ticket's case 1, three of the four changes can't be left out alone.
3. **Should planning work once the connection has gone?** The planner is fetched at the first press. With
   the page open and its site out of reach, the button gives "The planner couldn't be loaded". It works
   again once the site is back. README.md doesn't mention this, and a storm is when it would happen.
4. **Should a file with a misspelled key be refused?** Only the three lists are required. Save case 1's
   board and change "is_broken" to "isbroken". It opens with no warning, with the three broken trucks
   counted as plowing and every road on target. That takes editing the file by hand.
5. **Should a saved board that can't be read be offered back?** The page warns and shows the example, but
   the warning goes for good at the first change. The old text stays in the browser, where no control
   reaches it.
6. **May a toast cover Apply?** In a window of 1280 by 800, open a long plan just after a Send. "Sent …"
   covers most of Apply until it goes, and takes the click.
