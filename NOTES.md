# Notes

## Open questions
- Should a typed word have to begin a word of the name? Letters are only counted, as the ticket asks. So if there's no Block B, `40 block b` still lists 1040 Block A Sub, by the b of Sub, and Enter takes it. The stricter rule would stop `nth` finding North.

## Rules that must always hold
1. No load ever goes to, or counts as being in, a stope that was fired after the load was drawn, or that's still planned.
2. The loads that count as being in a stope never weigh more than its fired tonnage plus its tolerance.
3. Every load is in exactly one stope or is unallocated, so none is lost or counted twice. One that's set aside is unallocated.
4. Unassigning or moving a load gives its exact tonnage back to the stope it came from, where loads that were set aside may then take the room.
5. What the screen reports as done has been saved, and a save changes no cell but those of the loads that the clerk asked for.
6. One clerk never overwrites another's work without having seen it.
7. No letter or number in a stope's name answers for two that the clerk typed.
8. A stope with more of the typed numbers whole is never listed below one with fewer.
9. No save adds a load to a stope that's in breach in the files, or puts one in breach.
10. What's set aside follows from the two files alone. After a save, it and the tonnages are just what a fresh start would show.
11. Nothing is saved while the system says that another program has the loads file open for writing.
12. A change to several loads, or an undo, is saved for all of them or none, even through a crash. Every rule above holds for it too.
13. Only the clerk marks a load. One that arrives later is never marked by itself.
14. A planned stope never stops a clerk from working with the other stopes, and changes none of their figures.
15. The stopes file is only read.
16. With nothing typed, Delete or Ctrl-U and then Enter never assigns a load, except by the undo that was offered.

## Other rules
- A tolerance is in tonnes, and is stated for each stope.
- A load that was drawn at the very time of a firing may go to that stope.
- A stope has one firing. One that's fired ring by ring needs a name for each firing.
- Times have no zone, and are compared as written, since the mine's clock doesn't go back.
- Case and the spaces around a name don't matter in a stope's name or a column's, so two stopes can't differ only by those. A ticket's case does matter.
- A file is refused, with the line of its first mistake, if a ticket, a stope or the name of a column that the picker reads is repeated, a load names a stope that isn't listed, or a cell can't be read exactly. The exit code is then 1.
- A row whose cells are all empty or spaces is skipped however many cells it has, and even above the heading. Tabs and other white space count as spaces.
- A time with a zone or a fraction of a second is refused. A tonnage is from 0 to 10^15, and is never rounded.
- Loads are listed oldest first, and by ticket if they tie. After a change the next one is selected if that one has left the list, so a load that's moved, or a set-aside one that's cleared, usually stays selected. Each tab opens at or just after the load that was last changed.
- Numbers that a name has whole only in another order don't count as whole. For `2 1`, the stope 1-20-10-2 matches by its 20 and 10, and so ties with 20-10.
- The stopes' order takes no account of which can be chosen. Those that match equally well are listed shortest name first, and then in the file's order. With nothing typed, they're all in the file's order.
- Anything but a letter, its accent or a digit ends a piece, so H/W and O'Neil each have two. If a name has the typed pieces in several rows, the best counts.
- When letters are counted, one that stands for two counts as those, so ß is ss and æ is ae.
- A backslash ranks as a hyphen too. A typed slash or hyphen matches only itself, so `h-w` doesn't find H/W.
- A stope that was both fired later and has no room is marked "fired later".
- A stope is marked "to mend" even if no load is selected, or the selected one is in it. Choosing it for that load only says that it's already there. It refuses marked loads even if they're all in it.
- `/` looks in the open tab, so `aside` finds loads only in Unallocated. It has to be typed whole, or as `set aside`.
- Tickets that tie are ordered as text, so B10 gets a stope's room before B9.
- Enter does nothing while the loads have the focus, so a repeated Enter can't assign a second load.
- A search of only spaces counts as empty. After one is rubbed out, ↑ picks the first stope though the selection doesn't move, and moving it by the wheel picks one too. Enter's refusal then holds up the next second's changes, as any other does.
- A click is the second half of a double click if it's under half a second after the last, in the same row of the screen and at most a column away, with no key between them. Turning the wheel over a list's cell ends one too.
- Both files are read again at each change, and it's judged on what they hold then. Until then, the screen doesn't show what others have done.
- If someone else has changed the load or removed the stope meanwhile, or the save fails, a dialog says so and ignores typing until Esc. A save waits up to 10 seconds for another clerk's.
- A save waits up to a second for another program to close the loads file, and goes ahead as soon as it does. The dialog about that program comes in place of any refusal or conflict.
- A clerk counts as having seen the screen one second after their last save or refusal. One who types for longer than that without looking isn't protected, and nor is a click, or a run of keys such as End and ↑ that goes to an end of the list and comes back.
- Until a second has passed since a clerk's last save, a load whose stope someone else changed gets that dialog too, though the screen already shows the change.
- In that second, a change also gets a dialog if someone else has altered the list between the load that was just saved and this one, or a row beyond either. So does an assignment or a move if the stopes' names or order have changed. Changes elsewhere in the list don't hold it up. A load that has been set aside or let back in alters the list too, even if the clerk's own change did that.
- For a second after a refusal, or a search that found nothing, any change gets a dialog instead, unless Esc came first. Its keys may have been meant for the next load.
- A load counts as changed if its time, loader, tonnage or stope is different, or its stope has been respelled, if only in its case. So does one that the clerk saw set aside, and that's in its stope again.
- A load that has been set aside since the clerk saw it can still be moved or unassigned. If the chosen stope refuses it, and it isn't marked, the Unallocated tab opens at it.
- If a stope refuses a load, and has been respelled so that it no longer fits what was typed, the search becomes its full name.
- If the disk fails at the very end of a save, the file may have the change though the dialog said that it couldn't be saved. The next change shows it.

### Planned stopes
- A planned stope is marked "not fired" in place of any other reason, even if no load is selected. It refuses an undo too.
- Its tonnages count toward the number of decimal places that every tonnage is padded to.
- One that has just been added or removed changes the stopes' names or order as any other does, so an assignment that's typed ahead gets that dialog. Its keys could otherwise select another stope.

### Marks
- Loaders are compared as stopes' names are. A load whose loader is blank is a run by itself.
- A run's gaps are measured from each of the loader's loads to the next, and it carries on past loads that the filter hides. Cells that spell one stope differently name the same thing.
- Space on the last load leaves it selected. Entering the filter that's already in force keeps the marks.
- A marked load is compared with what it was when it was marked. If several have changed, the dialog names the earliest.
- The marks stay if the chosen stope has gone, or if keys that were typed ahead are stopped for any reason but a marked load having changed. The selection stays too.
- A marked load that's set aside meanwhile stays marked, though it has left the tab. The screen says how many aren't listed.
- The cell of a marked load that's already where it's sent isn't written. Delete does nothing if no marked load's cell names a stope.
- For keys that are typed ahead, the list has to be unaltered from the earliest load of the last save to every marked load, and a row beyond, or to its end if the last load is selected. A change to a load that isn't listed doesn't stop them, though it may lengthen or shorten a run.

### Undo
- It covers just the loads whose stope the save changed, so it doesn't matter what has become of those that were already there.
- It writes a stope's name as the stopes file has it, however the cell was spelled before.
- It never sets a load aside again. One that was set aside goes back only if its stope would now take it.
- A load that has been set aside since the save can still be taken back.
- An undo can't be undone. Like any save, it clears the marks and selects the first listed load at or after its earliest. If it's refused, the marks and the selection stay.
- It can be typed ahead whatever others have done to the list, but not in the second after a refusal. Being told that there's nothing to undo counts as a refusal.
