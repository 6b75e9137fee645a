# Reviews

## 2027-01-08, at 4940b90: no bug found

### What I tried, on the built server
- 351 random histories (about 24,000 surveys, at the grid's middle, edges and corners) against a
  model of my own, with kills, and some begun on the build before `MINE`. Every query agreed.
- Six districts surveying and following `MINE` at once, through 25 kills. No confirmed survey was
  lost, and no follower missed a change.
- Strangers, repeats, odd but allowed text, the largest numbers, and cut-off or oversized surveys.
- A full region in 2 GB: 17 merges and splits in a row, scattered cells, an upgrade, 20 surveys with
  20 `DUTIES` behind a merge, slow readers, and a processor slowed four times. Nothing was refused.
  Nor was any of 80 `CHANGES 0` at once cut short, as was seen while `MINE` was being written.
- The data reached through a link, opened twice, replaced while in use, and cut short.

### For the owner to decide
I saw each of these. README.md or NOTES.md allows all but the second, which they don't mention. In
the examples, west's first survey has `GROUND 0,0 9,9` and `PATCH ditch 30 9,2`.

1. **After the upgrade, `MINE` can leave a copy wrongly contained.** On the build before `MINE`, east
   sends `GROUND 10,0 19,9` and `PATCH bank 10 10,2`, and west then withdraws ditch. After the
   upgrade, every district's `CHANGES 0 MINE` gets `CHANGE 3 1 contained …`. East adds the cell 10,0,
   which opens it. `CHANGES 3 MINE` gets only `OK 4` for west, which once had a part, and for north.
   Is README.md's warning enough?
2. **Going back to a backup can mislead followers without warning.** Back up after west's survey.
   East sends `GROUND 10,0 19,9`, and west gets `CHANGE 2 1 contained …`. Restore the backup. West's
   `CHANGES 2` gets `ERR unknown`, but only until any survey makes a new change 2. Then it gets
   `OK 2`, with or without `MINE`, though infestation 1 is open. A log that loses its end after a
   kill goes back too (revision 8 became 1), with a warning only in the server's log. Should
   README.md tell districts to resend their surveys and begin again at `CHANGES 0` after a restore?
3. **One district's mistake can shut others out for good.** North sends
   `TERRITORY 10,-25000 1000000000,24999`, and east's `GROUND 10,0 19,9` gets
   `ERR trespass 10,0 north`, even after north's token is removed. Only a survey sent as north frees
   it. The same rule holds for ground and for the region's quota. Should the operator be able to
   assign or release land?
4. **A patch that leaves out its border cells is called contained.** `GROUND 0,0 0,0` with `PATCH a 1`
   gets `contained`, though that one cell is all edge and nothing around it is surveyed. SPEC.md's
   promise about containment rests on each district's list. Should such a survey be refused?
5. **Renaming a patch that lists no cells looks like clearing it.** `PATCH pond 5`, then
   `PATCH pond2 5`, ends the infestation with `children=-` and begins one with `parents=-`. NOTES.md
   says the same of land handed to another district. Should callers be able to tell these from
   clearing?

## 2027-01-08, at e839f5a: one small bug

### Bug: long replies are cut short, even for fast readers of a map that isn't changing
- **Input.** Start a fresh server with `STET_MEMORY=2G` and 40 districts. One sends revisions 1 to 50
  straight away, which takes under 20 s. Revision R has `GROUND 0,0 9,9` and `PATCH pR_I 1` for each I
  from 0 to 9999. No more surveys are sent. Each district then asks `CHANGES 0` over and over, and
  reads as fast as it can.
- **Right answer.** 500,000 `CHANGE` lines and `OK 990000`, every time. README.md lets a reply end
  early if it's read slowly while the map changes, and otherwise keeps `try-later` for a fault or a
  lack of room. The server used under 100 MB, and the disk had plenty.
- **What it did.** 70 s after the start, all 40 replies ended partway with `ERR try-later`, in both
  runs. One had been going for just 11 s. This may be what the last review couldn't reproduce.
- **One caller is enough.** Send just 15 of those revisions, wait 30 s, and read `CHANGES 0` at
  100 KB/s. It ended with `ERR try-later` after about 80,000 of its 150,000 lines. `CHANGES 0 MINE`
  and a 10 MB `ANCESTRY` were cut short too, and `ANCESTRY` can't be resumed. It also happens after a
  restart with no survey at all.
- **How bad it is.** Nothing was lost, and asking again worked. I only saw it in replies begun in the
  server's first 70 s, but ran no server for more than a few minutes.

### What else I tried, on the built server
- 1,200 revisions of 10,000 patches, cells laid out to collide in a hash, and 223 patches that each
  descend from all 223 before them, for 39 generations. Time, memory and disk stayed small.
- In a nearly full region: 100 surveys at once, 30 districts joining and leaving one huge infestation
  at once, 100 readers during merges, an ancestry of 1.4 million, and SIGTERM or a failed write during
  a merge. After those two, each survey's reply agreed with what was saved.
- Each data file removed, or with a bit flipped in four places, and a backup copied over newer data
  in whole or in part. None gave a wrong answer without an error, beyond going back to the backup.
- Half-closed, abandoned and pipelined connections, a survey sent over 200 s, strangers in every
  slot, and odd `DISTRICT_TOKENS`.

### For the owner to decide
I saw each of these, and none is clearly against README.md or NOTES.md.

1. **Renumbering patches invents ancestry, for good.** West sends `GROUND 0,0 9,999`,
   `PATCH 1 30 9,2` and `PATCH 2 20 9,900`. It clears the first, so its export now calls the other
   `PATCH 1 20 9,900`. That untouched infestation ends, and gets a new identity with `parents=1,2`, as
   if the cleared one had merged with it from 900 cells away. Only NOTES.md says that a name carries
   ancestry. Should README.md tell districts never to reuse one?
2. **`DUTIES` can be out of date before its first line is sent.** Behind 20 others in a nearly full
   region, it gave a bare `OK` 20 s after a survey that gave the caller a duty had been confirmed. It
   shows the map as of the request, where NOTES.md says "when the reply began". With 17 districts
   asking during a run of merges, a reply took up to 148 s. Which moment is wanted?
3. **Damaged history looks like a passing fault.** With one bit flipped in a `.table` file, the server
   starts and confirms a survey, but `CHANGES 0` stops partway with `ERR try-later`, though waiting
   can't mend it. Should callers get another error?
4. **2 GB has room for 128 connections,** which README.md doesn't say. The 129th gets `ERR try-later`,
   so 16 districts that each keep their eight would shut out the rest. Should each be sure of one?
5. **A server that's short of memory can't be emptied.** With a nearly full region in 400 MB, even an
   empty survey gets `ERR try-later`, so a district can't withdraw mistaken ground until the operator
   adds memory. Is that acceptable?
