# Notes

## Open questions
- **Does a begun shot that can never be delivered keep its files?** Read to the letter, a shared
  file would stay forever once a shot that needs it has lost another file, and the disk would fill
  up. Here such a shot is given up when each of its files is staged or lost, and from then on it
  doesn't count as begun.
- **Is it worth tape swaps to name every file that blocks a shot?** Here it is, so that the studio
  learns in one run all that it has to find or redraw. The other files of a blocked shot are still
  read, which can load a tape that no delivered shot needs.
- **What of a shot that's larger than the whole staging disk?** It can never be begun, so it's
  listed as blocked, with the space that it needs.

## Rules that must always hold
1. A shot is begun only when space is reserved for all its missing files, so the staging disk never
   holds more than it was given.
2. A shared file stays until every begun shot that needs it is delivered or given up.
3. A file is called lost only after every cataloged copy has failed.
4. A delivered shot is whole: it has every file on its list, with the bytes that were archived.
5. No shot is forgotten. Each one that can be restored is delivered, and each of the others is
   listed with all that blocks it.
6. The arm moves one tape at a time, and a tape is in one drive at a time.
7. A drive reads in tape order, and keeps its tape while a file is still wanted from it.
