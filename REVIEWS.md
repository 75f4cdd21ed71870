# Reviews

## 2027-01-07, of 274605f

I ran the built program in a terminal. I tried planned stopes, marks, undo, pastes and clicks; odd names, times, tonnages and CSV layouts; files that were cut short, doubled, removed, changed while in use or reached by a link; two clerks; loggers; and 200,000 shuffled loads with 22,000 stopes. No load got into a stope that was planned, fired later or full, and the tonnages that I checked added up.

### Bugs, worst first

**1. A stope's letter is ignored if another word of its name begins with it, so the load goes to the wrong stope.**
- Input: add these rows to the sample's stopes, and type `40 block b` and Enter.

      1040 Block A,2027-01-01 06:00,5000,250
      1040 Block B,2027-01-01 06:00,5000,250

- Right answer: B2109 goes to 1040 Block B. It alone has all that was typed, and README.md says that ties go by how closely the characters match. `40blockb` does choose it.
- What it did: it selected 1040 Block A, and saved "Assigned B2109 (12.8 t) to 1040 Block A." So does `block b`. It's the same if Block B is planned, which should get a refusal, and for `1040 block b` if there's no Block B. Likewise `40 stope s` takes 1040 Stope N over 1040 Stope S, `40 east e` takes East A over East E, and `central c` takes Central A over Central C. README.md warns of stopes that fit equally, but these don't.

**2. After a save, a double click on a stope selects the one below it.**
- Input: the sample, at 80 by 24 or 120 by 40. Type `40n1` and Enter, and pause. Double-click 1040 South 1 without moving the mouse (at 80 by 24, column 5 of row 18), and press Enter.
- Right answer: B2110 goes to 1040 South 1, the stope that was clicked. A single click selects it, and so does a double click before the first save, or at 80 by 25.
- What it did: the list moved up a row between the two clicks, which were about 0.12 s apart. 1065 East 3 was selected, and B2110 was saved in it.

**3. A save freezes the screen for as long as another program keeps adding loads quickly.** It takes a large file and something like a backfill, and nothing is lost.
- Input: 200,000 loads. Another program opens the file afresh, appends a row and closes it, as README.md advises, every 0.1 s for 130 s. Meanwhile, type `40s1` and Enter.
- Right answer: a save, or a dialog saying that it couldn't be made, within seconds. The waits that NOTES.md gives are 1 s for another program and 10 s for another clerk.
- What it did: it showed nothing for 130 s, and saved once the other program had stopped. It saved promptly with a row every 0.25 s, or with 20,000 loads.

### For the owner to decide

Each of these could hurt a user. The first three are gaps that README.md or NOTES.md names.

- **A logger that opens the file afresh can still lose loads, with no warning.** With a row about every 20 ms, 150 saves lost 6 of 604 rows. That suggests a gap of about a millisecond in each save, so at a mine's pace it would be rare. Should loggers have to take turns with the clerks, or write to another file?
- **A logger that keeps the file open loses every later load** on a Mac, on Windows, on a share, or if another user owns the file. I couldn't try those here. Should a save be refused, or warn, where the system can't tell?
- **Clearing set-aside loads can't be undone while their stope refuses them.** If an export leaves 1040 North 1's time blank by mistake, Ctrl-R, Delete and Enter clears its 8 loads' cells, and Ctrl-U is refused. Once the clerk quits or saves another change, nothing records where they were. Should undo put the cells back, and leave the loads set aside?
- **A save splits a loads file that has two hard links.** Two clerks, one on each link, were both told that B2109 was assigned, to different stopes. README.md says that a save replaces the file, but doesn't mention links. A symbolic link works. Should such a file be refused?
