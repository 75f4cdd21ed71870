# Reviews

## 2027-01-07, of 274605f

I ran the built program in a terminal. I tried planned stopes, marks, undo, pastes and clicks; odd names, times, tonnages and CSV layouts; files that were cut short, doubled, removed, changed while in use or reached by a link; two clerks; loggers; and 200,000 shuffled loads with 22,000 stopes. No load got into a stope that was planned, fired later or full, and the tonnages that I checked added up.

### Bugs, worst first

**1. A stope's letter is ignored if another word of its name begins with it, so the load goes to the wrong stope.**
- Input: add these rows to the sample's stopes, and type `40 block b` and Enter.

      1040 Block A,2027-01-01 06:00,5000,250
      1040 Block B,2027-01-01 06:00,5000,250

- Right answer: B2109 goes to 1040 Block B. It alone has all that was typed, and README.md says that ties go by how closely the characters match. `40blockb` does choose it.
- What it did: it selected 1040 Block A, and saved "Assigned B2109 (12.8 t) to 1040 Block A." So does `block b`. It's the same if Block B is planned, which should get a refusal, and for `1040 block b` if there's no Block B. Likewise `40 stope s` takes 1040 Stope N over 1040 Stope S, `40 east e` takes East A over East E, and `central c` takes Central A over Central C. README.md warns of stopes that fit equally, but these don't.

**2. After a save, a double click on a stope selects the one below it.**
- Input: the sample, at 80 by 24 or 120 by 40. Type `40n1` and Enter, and pause. Double-click 1040 South 1 without moving the mouse (at 80 by 24, column 5 of row 18), and press Enter.
- Right answer: B2110 goes to 1040 South 1, the stope that was clicked. A single click selects it, and so does a double click before the first save, or at 80 by 25.
- What it did: the list moved up a row between the two clicks, which were about 0.12 s apart. 1065 East 3 was selected, and B2110 was saved in it.

**3. A save freezes the screen for as long as another program keeps adding loads quickly.** It takes a large file and something like a backfill, and nothing is lost.
- Input: 200,000 loads. Another program opens the file afresh, appends a row and closes it, as README.md advises, every 0.1 s for 130 s. Meanwhile, type `40s1` and Enter.
- Right answer: a save, or a dialog saying that it couldn't be made, within seconds. The waits that NOTES.md gives are 1 s for another program and 10 s for another clerk.
- What it did: it showed nothing for 130 s, and saved once the other program had stopped. It saved promptly with a row every 0.25 s, or with 20,000 loads.

### For the owner to decide

Each of these could hurt a user. The first three are gaps that README.md or NOTES.md names.

- **A logger that opens the file afresh can still lose loads, with no warning.** With a row about every 20 ms, 150 saves lost 6 of 604 rows. That suggests a gap of about a millisecond in each save, so at a mine's pace it would be rare. Should loggers have to take turns with the clerks, or write to another file?
- **A logger that keeps the file open loses every later load** on a Mac, on Windows, on a share, or if another user owns the file. I couldn't try those here. Should a save be refused, or warn, where the system can't tell?
- **Clearing set-aside loads can't be undone while their stope refuses them.** If an export leaves 1040 North 1's time blank by mistake, Ctrl-R, Delete and Enter clears its 8 loads' cells, and Ctrl-U is refused. Once the clerk quits or saves another change, nothing records where they were. Should undo put the cells back, and leave the loads set aside?
- **A save splits a loads file that has two hard links.** Two clerks, one on each link, were both told that B2109 was assigned, to different stopes. README.md says that a save replaces the file, but doesn't mention links. A symbolic link works. Should such a file be refused?

## 2027-01-07, of d4c9166

The code is as in the review above, so its bugs are still open. I ran the built program in a terminal, and looked elsewhere. I tried names with several numbers, slashes, Roman numerals and other alphabets; keys and clicks in the wrong panel or under a dialog; long cells and small screens; files with two mistakes; pipes, signals during a save, a failed write and a renamed folder; and a million loads, where a save took about a second. A save kept the file's owner, permissions and access list. I saw no panic, and no load got into a stope that was planned, fired later or full.

### Bugs, worst first

In the first two, the wrong stope is named below the list before Enter, but a clerk who types ahead won't see that.

**1. A number that's typed after a word is taken from elsewhere in the name, so the load goes to the wrong stope.**
- Input: add these rows to the sample's stopes, and type `1115 north 2` and Enter. NOTES.md asks for a name like these for each ring.

      1115 North 1 Ring 1,2027-01-01 06:00,5000,250
      1115 North 1 Ring 2,2027-01-01 06:00,5000,250
      1115 North 2 Ring 1,2027-01-01 06:00,5000,250
      1115 North 2 Ring 2,2027-01-01 06:00,5000,250

- Right answer: a ring of 1115 North 2, whose name begins with exactly what was typed. README.md says that ties go by how closely the characters match. `15n2` does choose 1115 North 2 Ring 1.
- What it did: it saved "Assigned B2109 (12.8 t) to 1115 North 1 Ring 2." So does `1115 North 2 Ring`. It's the same if North 2's rings are planned, which should get a refusal. Likewise `stope 2` takes Level 2 Stope 3, if that's above Level 3 Stope 2 in the file. This is like the first bug above, but no character is matched twice, so check a cure against both.

**2. A slash in a stope's name makes it lose to a worse match, so the load goes to the wrong stope.**
- Input: add these rows to the sample's stopes, and type `15e1` or `1115e1`, and Enter. H/W is short for hanging wall.

      1115 East 1 H/W,2027-01-01 06:00,5000,250
      1115 West 1,2027-01-01 06:00,5000,250

- Right answer: B2109 goes to 1115 East 1 H/W. It does if the name ends in `HW` or `H-W`, and this is the way of typing that README.md teaches.
- What it did: it saved "Assigned B2109 (12.8 t) to 1115 West 1." It's the same for 1115 East 1/2 and 1115 East 1 X/C, and `15s1` takes 1115 East 1 over 1115 South 1 F/W.

**3. While the stopes have the focus, Delete and Enter moves loads to a stope, instead of unassigning them.**
- Input: the sample. Press →, End, Tab, Delete and Enter. In place of Tab, it's enough to type a letter and rub it out, or to click a stope.
- Right answer: B2116 is unassigned, or at worst nothing is saved. README.md says that "Delete, then Enter" unassigns, and names only Space, Ctrl-R and Ctrl-U as needing the loads to have the focus.
- What it did: Delete changed nothing on the screen, and Enter saved "Moved B2116 (14.2 t) from 1040 North 2 to 1040 North 1." That's just the first stope in the file. Marked loads go the same way, all together. Ctrl-U takes it back, if the clerk notices before their next change.

**4. A loader's name of over 14 characters can't be read, however wide the screen is.**
- Input: in the sample's loads, replace `LHD-0` with `Sandvik LH517i #0`. Start it at 200 by 40.
- Right answer: the clerk can tell loader #03 from #07. SPEC.md says that each load shows its loader, and most of the row is empty.
- What it did: both are shown as "Sandvik LH517…", and the selected load's loader isn't given in full anywhere. `/#07` does find its loads.

**5. A file isn't always refused at its first mistake.** The mistake that's named is a real one, so this does little harm.
- Input: in the sample's loads, change B2102's stope to `1040 Nrth 1`, on line 3, and B2109's tonnes to `lots`, on line 10.
- Right answer: line 3. NOTES.md promises "the line of its first mistake", and counts an unlisted stope as one.
- What it did: it named line 10, and names line 3 only once that's mended.

### For the owner to decide

Each of these could hurt a user. The first three are limits that README.md or NOTES.md names.

- **After a refusal, the keys for undo can assign a load.** In the sample, type `40s1` and Enter, and then `40n2` and Enter, which is refused. Pause, and press Ctrl-U and Enter. The search still has the focus, so Ctrl-U clears it, and B2110 is saved in 1040 North 1. The first change can no longer be undone. Should Enter need a stope to have been typed or picked? That bears on bug 3 too.
- **A stope that's added while the picker runs can't be found until some change is tried.** Its full name and Enter gives "No stope matches", however often it's typed. If 1115 North 12 is listed and 1115 North 1 has just been added, `1115 North 1` and Enter saves the load in North 12. Should the files be read again at a search, or by a key?
- **A clerk who types without looking is protected for only a second.** Another clerk assigned B2110. This one assigned B2109, and 1.3 s later typed a stope for B2110. It was saved for B2112, with no dialog. Is a second long enough for someone who's reading from paper tickets?
- **Ditto marks in a file that's edited by hand hide loads, with no warning.** With a lone `"` in an extra column of two rows, the second load wasn't listed or counted. That's valid CSV, for one cell that spans both lines. Should a cell with a line break get a warning?
