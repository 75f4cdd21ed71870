# Unallocated Load Assigner

This program helps a production clerk at an underground mine to record where each load of ore came from. Many loads reach the records without that. The program is a full-screen picker for the terminal, which lists those loads and lets the clerk assign each one by typing a few characters.

- A **stope** is a block of ore that's mined as one piece. It has a name, such as 1040 North 1.
- A stope's **firing** is the blast that breaks its ore, so nothing can be drawn from it before then. The ore that was broken is its fired tonnage, and its tolerance is how many tonnes more may be recorded against it.
- A **load** is one bucket of ore, which a machine called a loader draws from a stope. It has a ticket, such as B2109, and a time and a tonnage. A load that has no stope is **unallocated**.

The picker never puts a load in a stope that was fired after the load was drawn, or that has no room for it. A stope's **room** is its fired tonnage plus its tolerance, less what has been drawn. Those rules are proved, and the keys and the screen are only tested. "What's proved" below has the details.

## Assigning a load

Build the picker, and run it on a copy of the sample's loads, since it saves each change at once.

    stet build
    cp sample/loads.csv tmp/loads.csv
    tmp/main sample/stopes.csv tmp/loads.csv

The unallocated loads are listed above the stopes, and the oldest, B2109, is selected. Type `40n1`, which finds 1040 North 1, and press Enter. That saves B2109 in the stope, and selects the next load. In a terminal of 80 by 24, the screen is now this:

    ╭ Loads ───────────────────────────────────────────────────────────────────────╮
    │ Unallocated (8)   Assigned (12)                 Space mark · ^R run · ^U undo│
    │Load  Drawn at         Loader Tonnes Stope                                    │
    │B2110 2027-01-03 08:21 LHD-03   12.6                                         ┃│
    │B2112 2027-01-03 09:52 LHD-07   14.3                                         ┃│
    │B2113 2027-01-04 05:48 LHD-11   13.5                                         ┃│
    │B2115 2027-01-04 10:17 LHD-11   13.3                                         ┃│
    │B2117 2027-01-05 14:41 LHD-03   14.3                                          │
    │B2118 2027-01-05 17:55 LHD-07   13.7                                          │
    ╰──────────────────────────────────────────────────────────────────────────────╯
    Same loader before: 1040 North 1 at 2027-01-03 08:12
    Same loader after:  1040 North 2 at 2027-01-05 14:30
    ╭ Stopes for B2110: 12.6 t, drawn 2027-01-03 08:21 ────────────────────────────╮
    │Type part of a stope's name                                                   │
    │Stope                    Fired at         Fired t Drawn t  Room t             │
    │1040 North 1             2026-12-28 18:00   120.0   121.1     4.9 no room     │
    │1040 North 2             2027-01-04 06:00 4,200.0    14.2 4,395.8 fired later │
    │1040 South 1             2027-01-02 18:00 2,650.0    12.7 2,767.3             │
    │1065 East 3              2027-01-03 06:00 5,100.0    13.8 5,336.2             │
    │1065 West 4              2027-01-05 18:00 3,875.5     0.0 4,065.5 fired later │
    │1090 North 1             2027-01-06 06:00 6,400.0     0.0 6,720.0 fired later │
    ╰──────────────────────────────────────────────────────────────────────────────╯
    Assigned B2109 (12.8 t) to 1040 North 1.
    Type a stope to assign · → assigned · / find loads · Tab stopes · ^Q quit

A stope that can't take the selected load is still shown, with the reason. 1040 North 1 now has no room for B2110, so if you type `40n1` and press Enter again, nothing is saved and the picker says why:

    1040 North 1 has room for 4.9 t, counting its 6 t tolerance. B2110 is 12.6 t.

Press Esc to leave that search. Then type `40s1` and press Enter to put B2110 in 1040 South 1, and press Ctrl-Q to quit.

## Keys

Marks, runs and loads that are set aside are explained further down.

| Key | What it does |
|-|-|
| letters and digits | Search the stopes |
| ↑ ↓, PgUp, PgDn | Select a load, or a stope while searching |
| Space | Mark or unmark the selected load, and select the next |
| Ctrl-R | Add the selected load's run to the marks |
| Enter | Assign or move the marked loads, or else the selected one, to the selected stope |
| Tab | Go between the loads and the stopes |
| ← → | Show the unallocated loads or the assigned ones |
| Delete, then Enter | Unassign the marked loads, or else the selected one, even if they're set aside |
| Ctrl-U, then Enter | Undo your last change |
| / | Find loads by ticket, time, loader or stope, or by the word `aside` |
| Esc | Leave a search or a dialog, or else clear the marks, or else list all the loads again |
| Ctrl-Q | Quit |

Space and Ctrl-R do those things while the loads have the focus. So do Delete and Ctrl-U, which also return to the loads and act there if the stopes have the focus and the search is empty. While something is typed, they edit it.

Once you've rubbed out a search, by any key, Enter is refused until you type again, or pick a stope by a click, ↑, ↓, PgUp or PgDn. Tab from the loads, and then Enter, takes the selected stope.

A click selects a load or a stope. A double click selects the row that its first click was on, even if the list moves in between.

## Files

The picker takes two files, which are both CSV in UTF-8. The first lists the stopes, and is only read.

    stope,fired_at,fired_tonnes,tolerance_tonnes
    1040 North 1,2026-12-28 18:00,120,6

The second lists the loads. `load` is the load's ticket, which has to be unique, and a blank `stope` means that it's unallocated.

    load,drawn_at,loader,tonnes,stope
    B2109,2027-01-03 08:12,LHD-03,12.8,

Each change is saved at once, in its loads' `stope` cells, for all of them or none.

Times are on the mine's own clock, and may have seconds. Tonnages have up to three decimal places. The columns may be in any order, and there may be others, whose names may be repeated. A row whose cells are all empty or spaces is skipped. Saves keep those rows and columns byte for byte, and the line numbers in messages count the rows.

## Finding a stope

Type any of a name's characters, in order. Words that are typed with spaces between them may be in any order, and case and accents don't matter.

A stope is listed only if its name has each letter at least as many times as you typed it. So `40 block b` and `b block` find 1040 Block B, but not 1040 Block A.

Numbers are matched more strictly. A number is a run of the digits 0 to 9, so `40n1` has two.

- Each typed number has to be inside a different number of the name, with its digits side by side, and the numbers have to be in the order typed. So `40n1` finds 1040 North 1, but `140 north`, `1040 north 4` and `1 north 40` don't.
- A typed number is whole if it's all of a name's number. 10 is whole in North 10, and only a part in 1040. A name's leading zeros needn't be typed: 1 is whole in 01.
- The digits that are underlined in a listed name are the ones that the typed numbers matched.

A name, and what you type, is made of pieces: runs of letters, and numbers. A name has the typed pieces *in a row* if they match pieces of it that are side by side and in the same order, with letters at the start of a word and digits inside a number. The stopes are listed in this order:

1. A name that's typed in full comes first.
2. Next come those that have more of the typed numbers whole. So `north 10` lists 1040 North 10 above 1040 North 1.
3. Among those that tie, the ones with the pieces in a row come first. So `1115 north 2` lists 1115 North 2 Ring 1 above 1115 North 1 Ring 2.
4. Of those, the ones with more numbers whole in that row come first. So `1115 north 1` lists 1115 North 1 Ring 10 above 1115 North 21 Ring 1.
5. Any other tie goes to the name whose characters match more closely. A slash in a name, as in H/W, ranks just as a hyphen would.

What's typed can still fit several stopes equally, as `north 1` fits 1040 North 1 and 1090 North 1, and `1115 north 2` fits each of that stope's rings. Enter takes the selected stope even then, so look at which one it is. Its name is given in full below the list.

## Planned stopes

A planned stope is one that has no firing time yet. To list one, leave its `fired_at` empty, or only spaces. Don't write the word "planned" there. Its `fired_tonnes` is its design tonnage, and either of its tonnages may be blank, which counts as 0.

    stope,fired_at,fired_tonnes,tolerance_tonnes
    1090 North 2,,5200,260
    1115 West 1,,,

It's listed and found like any other stope, but takes no load. Loads whose cells name it are set aside.

    │1090 North 2             planned          5,200.0     0.0 5,460.0 not fired   │

Once its time is filled in, it needs both tonnages. It's then an ordinary stope from the next change that you ask for, which reads the files again.

## Loads that are set aside

A survey may correct a firing time or a tonnage, so that a stope can't have all the loads whose cells name it. The picker sets those aside, and carries on.

- A load is set aside as "not fired" if its stope is planned, or as "fired later" if its stope was fired after it was drawn.
- The stope's other loads are taken oldest first, and by ticket if they tie. The first that would take it over its fired tonnage plus its tolerance is set aside as "no room", and so are all that follow.

A set-aside load counts as unallocated, and isn't in the stope's drawn tonnage. Its row shows the stope and the reason, and the selected one's are given in full below the lists. The screen says how many there are, and `/aside` finds them.

Its cell stays as it is until you assign the load to another stope, or clear it by Delete and Enter. If the correction is taken back or room is freed, a load that fits is in its stope again, with no write to its cell.

A stope that has loads set aside takes no load until none is left. It's marked "to mend", unless "not fired", "fired later" or "no room" applies. Its other loads can still be moved out or unassigned.

## Many loads at once

Two lines below the loads show where the selected load's loader was: the stope and time of its nearest assigned load before this one and after it, or "none". The filter doesn't affect them, and set-aside loads don't count. Loaders match whatever their case, and a blank one matches no other.

Space marks or unmarks a load, and Ctrl-R marks the selected load's whole run. A run is one loader's loads in order, both ways from the selected one. It stops at a gap of over 30 minutes, and before a load that's in the other tab or whose cell names something different. Loads that the filter hides aren't marked. Esc clears the marks, and so does changing the tab or the filter.

    │* B2109 2027-01-03 08:12 LHD-03   12.8                                        │
    │* B2110 2027-01-03 08:21 LHD-03   12.6                                        │
    │  B2112 2027-01-03 09:52 LHD-07   14.3                                        │

    2 marked: 25.4 t, drawn 2027-01-03 08:12 to 2027-01-03 08:21

While any are marked, choosing a stope assigns or moves just those, and Delete and Enter unassigns them. Each stope is judged for them together. Those that are already in it stay, and need no room. The first of these that applies refuses them all:

1. They're refused as "not fired" if the stope is planned.
2. They're refused as "fired later" if any was drawn before the firing. The refusal names the earliest.
3. They're refused as "no room" if together they don't fit. The refusal says by how many tonnes.
4. They're refused as "to mend" if the stope has loads set aside, even if those are marked, or all the marked ones are in it.

The marks stay after a refusal or a failed save. If someone else has changed or removed a marked load, a dialog names it, nothing is saved and the marks are cleared. After a save they're cleared too, and the first listed load at or after the earliest of them is selected, or else the last.

## Undo

Ctrl-U offers to take back your last saved change, of one load or many. Each load that it changed goes back to its own stope, or to unallocated. There's one step, it lasts until you quit, and a save that changed nothing doesn't replace it.

An undo is judged on what the files hold now. A dialog refuses all of it if someone else has changed one of its loads, or an old stope has gone or would refuse its loads, even ones that it had set aside. You can try it again later.

## Typing ahead, and sharing the files

You can type ahead of the screen. For a second after a save, a dialog stops your keys if someone else's change would send them to another load or stope, or if they'd undo that change. It also stops them for a second after a refusal, unless you press Esc. NOTES.md has the exact rule.

Several clerks on one computer can work on the same files, and other programs may change either file between saves. A save replaces the loads file, so a program that kept it open, as a logger may, would go on writing to the old one. If a program has the loads file open for writing, and still has it open a second later, nothing is saved and a dialog says why. Readers and other clerks don't count.

## Limits

These can send a load to the wrong stope, so look at the selected one before you press Enter:

- A typed letter may be found in another word. If there's no Block B, `40 block b` lists 1040 Block A Sub, by the b of Sub, and Enter takes it.
- A stope that's added while the picker runs isn't found until a change reads the files, so a similar name may be chosen.
- A typed leading zero is matched as typed, so `north 01` matches the 01 in 1015.

These can lose or hide what's in the loads file:

- The system can only tell that a program has the file open on Linux, for a file on a local disk, and if the file belongs to the user who runs the picker or that user is root. So it can't on a Mac, on Windows, on a network share, or for another user's file. **There the save goes ahead, and every load that such a program adds afterward is lost, with no warning.** Have it open the file afresh for each load.
- On any system, a program that opens the file in the instant between that check and the end of the save can lose what it writes.
- A save splits a loads file that has two hard links, so clerks on different links no longer see each other's work.
- A lone `"` in two rows makes one cell of all that's between them, and hides the loads there.

There are also these:

- A save freezes the screen while another program adds ten rows a second to 200,000 loads.
- Tickets and loaders are cut at 14 characters in the list.
- `GROSS` doesn't find Große Kammer.
- Times have no zone, and are compared as written. The mine's clock doesn't go back. If it did, a firing and a load in the repeated hour could be taken in the wrong order, so the load might be wrongly allowed or refused.

## What's proved

The compiler shows that a proved rule holds for every input, while a test tries only some. This section says where each proof stops. `stet prove` checks the proofs, and `stet test --scripts` runs the tests.

The ledger, in src/ledger.stet, is the picker's record of which stope each load is in. Every assignment goes through it, including those that are read from the file. These are proved of it:

- No load is in a stope that's planned, or was fired after it was drawn. One that's set aside is in no stope. So a planned stope's drawn tonnage is 0.
- A stope's drawn tonnage is exactly what its loads weigh, and is never over its fired tonnage plus its tolerance.
- A load is in one stope or in none. Assigning, moving or unassigning loads changes no other load, except that those set aside from a stope that they left may be let back in. So no change sets a load aside.
- Unassigning or moving a load gives its exact tonnage back to the stope it came from, which then also counts any loads that are let back in.
- A stope that has loads set aside takes no other load.
- Loads that are changed together all go where they're sent, or nothing changes. They're refused just if a stope that they're sent to is planned, was fired after a load that's sent to it was drawn, hasn't the room for those that it would gain, or has loads set aside.
- A stope's room is worked out correctly, and so is the reason for refusing one load or setting one aside.

These are proved of reading the files, in src/sheet.stet, src/workbook.stet and src/records.stet:

- If the files are accepted, the ledger has one stope or load for each row that isn't empty, with that row's values. A stope is planned just if its `fired_at` is blank, and a blank tonnage of a planned stope counts as 0. Each load is in, or set aside from, the stope that its cell names, or is unallocated if that's blank. No two loads share a ticket, and no two stopes a name.
- On reading, and after every change, the loads that are set aside are just those that the rule under "Loads that are set aside" gives.

It's only tested that a cell's text becomes the right time or tonnage, that good files are accepted, planned stopes included, that a repeated column is refused, and that messages give the right line.

These are proved of making a change, in src/judging.stet, src/records.stet, src/marks.stet and src/app.stet:

- The change that's sent to be saved is for just the marked loads, or the selected one if none is marked, and for the selected stope. Or it's the unassignment or the undo that was confirmed.
- The undo that's worked out for a change has just the loads that it sent somewhere else, and sends each back where it was.
- A change is saved only after being judged on what both files hold during the save. That's proved for the stopes file. For the loads file, it's only tested that the text which is judged is what's on the disk then, and so that others' changes aren't overwritten.
- It's refused if any load's time, loader, tonnage or stope isn't what the clerk saw, if one was set aside then and is back in its stope, or if a chosen stope has gone. For marked loads and for an undo, remembering what the clerk saw is only tested.
- Otherwise, judging it refuses only what the ledger refuses, as above, and never a selected load that's in the chosen stope already.
- If it succeeds, each of its loads is in the chosen stope, or is unallocated, and no other has moved except by being let back in.
- The loads file's new text comes from setting one cell for each load that moves, to its stope's name or to blank. No cell is set for a marked load that stays, or for a load that isn't in the change.
- A change is reported as done just if its save succeeded. Nothing but a save writes to a file. It writes only by updating the loads file, and tries no update after one has succeeded.
- A change isn't saved if the system's last answer was that a program has the file open for writing.

Those proofs would also hold if no change were ever saved, so only tests show that a good one is. Other parts of a change have no proof either:

- Only tests show which load or stope each key or click selects or marks, double clicks included, that Enter confirms a dialog and Esc doesn't, and that keys which were typed ahead are stopped. So it is with Delete and Ctrl-U leaving an empty search, and Enter being refused once one has been rubbed out.
- Only tests show that each cell which is set is its load's own, that the rest of the file stays as it was, and that the new text is what's written. They also show that it reads back as the same ledger, which the next change relies on.
- Taking turns with other clerks, asking the system about the right file, and waiting a second for a program to close it are only tested.
- So are which loads a run has, when marks are kept or cleared, and which change Ctrl-U offers to undo.
- So is all that's drawn on the screen, including the count of set-aside loads, where a loader was, the marked loads' totals, and the reasons and figures for refusing them.

These are proved of the list of stopes that a search gives, in src/numbers.stet, src/letters.stet, src/pieces.stet and src/search.stet:

- The numbers in a name or a search are just its unbroken runs of digits. A typed number is whole just if it's all of a name's number, apart from leading zeros.
- A stope is listed only if each typed number is inside a different number of its name, in the order typed, and its name has each letter at least as many times as it was typed. So no number or letter in a name answers for two.
- A stope that matches the typed characters is left out for no other reason.
- No stope is below one that has fewer of the typed numbers whole, counting the best way to match each. So one that has them all whole is never below one that doesn't.
- Of two that have as many whole, one that has the typed pieces in a row is never below one that doesn't, or below one with fewer numbers whole in its best row.

These are only tested: finding a text's letters and pieces whatever their case and accents, whether one piece fits another, counting a row's whole numbers, matching the typed characters, putting a full name first, the order of the remaining ties, how a slash ranks, and which characters are underlined.

## How the rest is tested

- The search is compared with a brute-force model. In drawn names, words that are copied from one have to select a stope that has them side by side, and other punctuation has to rank as a hyphen does.
- Drawn keys and clicks end with Enter, or with Delete or Ctrl-U and Enter, which mustn't take a stope that wasn't chosen. Both lists are double-clicked on screens of drawn sizes.
- The screen and both files are compared with a model, in drawn mines. Two clerks find loads by the arrows and by `/`, type full and partial names, mark loads and runs, and undo, while another program adds, removes, reorders and changes rows in either file, even so that they break a rule. It also fills in and clears firing times. The model works out what's set aside afresh each time.
- Drawn changes, to one load or several, are typed ahead, past refusals and other people's edits, and compared with what the clerk meant.
- Changes are made to loads files of drawn layouts, with empty rows and repeated columns, and checked byte for byte.
- Two and three clerks assign, move and unassign at once. A move or an unassignment is also paused before each of its file operations while another clerk acts. A change to marked loads, and its undo, race with another clerk's move.
- A logger holds the loads file open for drawn times, in the middle of a row, while a change is saved.
- An assignment, a change to marked loads and an undo are each saved through crashes, power cuts and a failing disk.
- A script runs the built program on 200,000 loads and 2,000 stopes, where an assignment takes about a fifth of a second. So does assigning a run of 5,000, or undoing that. It also changes runs of 100,000, holds the file open as a logger would, has 100,000 loads set aside, and has all 200,000 name a planned stope.

## Where the code is

The files are in src/, and each begins by saying what it's for.

| Job | Files |
|-|-|
| The mine's rules | mine, ledger, ledger_proofs |
| Reading the files, and saving a change | sheet, workbook, changes, judging, records, writers |
| Finding a stope | search, characters, letters, numbers, pieces, underlining |
| The picker's state | app, load_list, load_filter, marks, loaders, stope_list, overview, seen |
| The screen, the keys and the mouse | main, view, dialogs, wording, input, clicks |

Each .tests file has the tests of one subject. The helpers that they share are in desk, headings, sample_files, small_mine and model.
