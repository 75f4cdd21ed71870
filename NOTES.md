# Notes

There are no open questions.

## Rules that must always hold
1. No load ever goes to, or counts as being in, a stope that was fired after the load was drawn, or that's still planned.
2. The loads that count as being in a stope never weigh more than its fired tonnage plus its tolerance.
3. Every load is in exactly one stope or is unallocated, so none is lost or counted twice. One that's set aside is unallocated.
4. Unassigning or moving a load gives its exact tonnage back to the stope it came from, where loads that were set aside may then take the room.
5. What the screen reports as done has been saved, and a save changes no cell but those of the loads that the clerk asked for.
6. One clerk never overwrites another's work without having seen it.
7. No letter or number in a stope's name answers for two that the clerk typed.
8. A stope with more of the typed numbers whole is never listed below one with fewer.
9. No save adds a load to a stope that's in breach in the files, or puts one in breach.
10. What's set aside follows from the two files alone. After a save, it and the tonnages are just what a fresh start would show.
11. Nothing is saved while the system says that another program has the loads file open for writing.
12. A change to several loads, or an undo, is saved for all of them or none, even through a crash. Every rule above holds for it too.
13. Only the clerk marks a load. One that arrives later is never marked by itself.
14. A planned stope never stops a clerk from working with the other stopes, and changes none of their figures.
15. The stopes file is only read.
16. With nothing typed, Delete or Ctrl-U and then Enter never assigns a load, except by the undo that was offered.

## Other rules
These are the ones that neither SPEC.md nor README.md gives.

### The files
- A stope has one firing, so one that's fired ring by ring needs a name for each. A load that was drawn at the very time of the firing may go to it.
- Case and the spaces around a name don't matter in a stope's name, a loader's or a column's, so two stopes can't differ only by those. A ticket's case does matter.
- A time with a zone or a fraction of a second is refused. A tonnage is from 0 to 10^15, and is never rounded.
- An empty row is skipped however many cells it has, and even above the heading. Tabs and other white space count as spaces.
- A file is refused if a ticket, a stope or the name of a column that the picker reads is repeated, a cell can't be read exactly, or a load names a stope that isn't listed. At the start, the exit code is then 1.
- The message gives the line of one mistake, which isn't always the first. The stopes are read before the loads, each from the top, but a stope that isn't listed is reported only if there's no other mistake.

### The lists
- Loads are listed oldest first, and by ticket if they tie. Tickets are ordered as text, so B10 comes before B9, and gets a stope's room first.
- After a change, the load stays selected if it's still listed, and otherwise the next one is. Each tab opens at or just after the load that was last changed.
- `/` looks in the open tab, so `aside` finds loads only in Unallocated. It has to be typed whole, or as `set aside`.
- Every tonnage in the lists is padded to as many decimal places as the most exact one in the files needs.
- A stope shows the first reason that applies of "not fired", "fired later", "no room" and "to mend". It shows the first and the last even if no load is selected, or the selected one is in it.
- Choosing the stope that the selected load is in only says that it's already there, even if the stope is to mend.

### Finding a stope
- A typed word needn't begin a word of the name, so `nth` finds North.
- When letters are counted, one that stands for two counts as those, so ß is ss and æ is ae.
- Numbers that a name has whole only in another order don't count as whole. For `2 1`, the stope 1-20-10-2 matches by its 20 and 10, and so ties with 20-10.
- Anything but a letter, its accent or a digit ends a piece, so H/W and O'Neil each have two. If a name has the typed pieces in several rows, the best counts.
- A backslash ranks as a hyphen too. A typed slash or hyphen matches only itself, so `h-w` doesn't find H/W.
- The stopes' order takes no account of which can be chosen. Those that match equally well are listed shortest name first, and then in the file's order. With nothing typed, they're all in the file's order.

### Keys and clicks
- Enter does nothing while the loads have the focus, so a repeated Enter can't assign a second load.
- A search of only spaces counts as empty. After one is rubbed out, ↑ picks the first stope though the selection doesn't move, and moving it by the wheel picks one too.
- A click is the second half of a double click if it's under half a second after the last, in the same row of the screen and at most a column away. A key, a click on the tabs or a turn of the wheel over a list's cell ends a double click.

### Saving
- Both files are read again at each change, and it's judged on what they hold then. Until then, the screen doesn't show what others have done.
- If someone else has changed the load or removed the stope meanwhile, or the save fails, a dialog says so and ignores typing until Esc.
- A load counts as changed if its time, loader, tonnage or stope is different, or its stope has been respelled, if only in its case. So does one that the clerk saw set aside, and that's in its stope again. A marked load is compared with what it was when it was marked, and if several have changed, the dialog names the earliest.
- A load that has been set aside since the clerk saw it can still be moved or unassigned, or taken back by an undo. If the chosen stope refuses it, and it isn't marked, the Unallocated tab opens at it.
- If a stope refuses a load, and has been respelled so that it no longer fits what was typed, the search becomes its full name.
- A save waits up to 10 seconds for another clerk's. It goes ahead as soon as another program has closed the loads file, and the dialog about one that hasn't comes in place of any refusal or conflict.
- If the disk fails at the very end of a save, the file may have the change though the dialog said that it couldn't be saved. The next change shows it.

### Typing ahead
A clerk counts as having seen the screen one second after their last save or refusal. Until then, a change gets a dialog and isn't saved if any of these is so:

- There has been a refusal, and no Esc since. A search that found nothing or was rubbed out counts as one, and so does having nothing to undo. This is all that stops an undo.
- Someone else has changed the stope of one of its loads, or anything about a marked one, though the screen already shows that.
- The list has been altered between the earliest load of the last save and any load of this change, or a row beyond, or anywhere below if the last load is selected. A load that has been set aside or let back in alters it too, even if the clerk's own change did that. A load that isn't listed doesn't, though it may lengthen or shorten a run.
- It's an assignment or a move, and the stopes' names or order have changed.

That doesn't protect a clerk who types for longer without looking, a click, or a run of keys such as End and ↑ that goes to an end of the list and comes back.

### Marks
- A run's gaps are measured from each of the loader's loads to the next, and it carries on past loads that the filter hides. Cells that spell one stope differently name the same thing. A load whose loader is blank is a run by itself.
- Space on the last load leaves it selected. Entering the filter that's already in force keeps the marks.
- The marks and the selection stay if the chosen stope has gone, if an undo is refused, or if keys that were typed ahead are stopped for any reason but a marked load having changed.
- A marked load that's set aside meanwhile stays marked, though it has left the tab. The screen says how many aren't listed.
- The cell of a marked load that's already where it's sent isn't written. Delete does nothing if no marked load's cell names a stope.

### Undo
- It covers just the loads whose stope the save changed, so it doesn't matter what has become of those that were already there.
- It writes a stope's name as the stopes file has it, however the cell was spelled before.
- An undo can't be undone. Like any save, it clears the marks and selects the first listed load at or after its earliest.
