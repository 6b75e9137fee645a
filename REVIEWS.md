# Reviews

## 2027-01-08, at 4940b90: no bug found

### What I tried, on the built server
- 351 random histories (about 24,000 surveys, at the grid's middle, edges and corners) against a
  model of my own, with kills, and some begun on the build before `MINE`. Every query agreed.
- Six districts surveying and following `MINE` at once, through 25 kills. No confirmed survey was
  lost, and no follower missed a change.
- Strangers, repeats, odd but allowed text, the largest numbers, and cut-off or oversized surveys.
- A full region in 2 GB: 17 merges and splits in a row, scattered cells, an upgrade, 20 surveys with
  20 `DUTIES` behind a merge, slow readers, and a processor slowed four times. Nothing was refused.
  Nor was any of 80 `CHANGES 0` at once cut short, as was seen while `MINE` was being written.
- The data reached through a link, opened twice, replaced while in use, and cut short.

### For the owner to decide
I saw each of these. README.md or NOTES.md allows all but the second, which they don't mention. In
the examples, west's first survey has `GROUND 0,0 9,9` and `PATCH ditch 30 9,2`.

1. **After the upgrade, `MINE` can leave a copy wrongly contained.** On the build before `MINE`, east
   sends `GROUND 10,0 19,9` and `PATCH bank 10 10,2`, and west then withdraws ditch. After the
   upgrade, every district's `CHANGES 0 MINE` gets `CHANGE 3 1 contained …`. East adds the cell 10,0,
   which opens it. `CHANGES 3 MINE` gets only `OK 4` for west, which once had a part, and for north.
   Is README.md's warning enough?
2. **Going back to a backup can mislead followers without warning.** Back up after west's survey.
   East sends `GROUND 10,0 19,9`, and west gets `CHANGE 2 1 contained …`. Restore the backup. West's
   `CHANGES 2` gets `ERR unknown`, but only until any survey makes a new change 2. Then it gets
   `OK 2`, with or without `MINE`, though infestation 1 is open. A log that loses its end after a
   kill goes back too (revision 8 became 1), with a warning only in the server's log. Should
   README.md tell districts to resend their surveys and begin again at `CHANGES 0` after a restore?
3. **One district's mistake can shut others out for good.** North sends
   `TERRITORY 10,-25000 1000000000,24999`, and east's `GROUND 10,0 19,9` gets
   `ERR trespass 10,0 north`, even after north's token is removed. Only a survey sent as north frees
   it. The same rule holds for ground and for the region's quota. Should the operator be able to
   assign or release land?
4. **A patch that leaves out its border cells is called contained.** `GROUND 0,0 0,0` with `PATCH a 1`
   gets `contained`, though that one cell is all edge and nothing around it is surveyed. SPEC.md's
   promise about containment rests on each district's list. Should such a survey be refused?
5. **Renaming a patch that lists no cells looks like clearing it.** `PATCH pond 5`, then
   `PATCH pond2 5`, ends the infestation with `children=-` and begins one with `parents=-`. NOTES.md
   says the same of land handed to another district. Should callers be able to tell these from
   clearing?
