# Notes

## Open questions about the spec
None.

## Rules that must always hold
1. Two patches share an identity exactly when a chain of touching patches connects them.
2. An infestation's area is the exact sum of its parts.
3. An infestation's listed gaps are exactly the unsurveyed cells that it touches, and it's open
   exactly when it has one. So it's never reported as contained while it touches a border whose other
   side hasn't been surveyed.
4. Every infestation has one lead district, and no district has more of it than the lead does.
5. If I collect the changes, I have every infestation as it now is. With `MINE`, I get only lines that
   plain `CHANGES` would give me at that moment, and I have every infestation in which I have or have
   had a part. I hear of no others, except in changes saved before the server had `MINE`. A part that
   left before then doesn't count.
6. Ancestry is never rewritten, and an identity that has ended is never used again.
7. Only my district can change my survey. It's taken whole or not at all, and once it's confirmed,
   neither a crash nor a late copy of an older one undoes it.
8. No cell belongs to two districts, whether as ground or as territory.
9. A gap in my territory is always among my duties, and never counted as another district's own.
10. A reply that ends in `OK` is complete, and shows the map at one moment, no earlier than my request.
    That may be the moment of the request, even if a survey opens an infestation while the reply waits
    its turn or is being read. If no new revision is accepted meanwhile, a query's reply is whole,
    given room, sound data and the time limits.
11. While there's a place for every district, others' connections can't shut mine out. No signed-in
    connection is closed to make room for another.
12. A request that can't be done because saved data is found damaged ends with `ERR damaged`, and
    changes nothing.

Restoring a backup takes the history back with it, so rules 5, 6 and 7 don't reach across a restore.

## Other rules
- Any cell that's in nobody's ground is unsurveyed, even if it's open water or outside the region.
- The district with the most area in an infestation leads it. In a tie, it's the one whose name
  sorts first.
- Nobody keeps the identity in a merge or a split. The results get new identities, and the old ones
  become their parents.
- A piece that splits off with a new name and none of the old cells brings no ancestry with it.
  If a district swaps two patches' names, both identities end, and each new one descends from both.
- When memory is short, even a survey that only withdraws patches may be turned away.
- If the store has stopped taking surveys, other than for lack of room, the whole history is read
  before each is answered. It gets `damaged` if any of that is, even if the disk has a second fault.
- The grid's outer edge has no other side, so it doesn't leave an infestation open.
- An infestation keeps its identity as it grows, shrinks or gains a newly reported patch.
- One whose patches are all gone ends with no children, whether they were cleared or their ground
  was withdrawn. If they're reported again, by any district, they don't descend from it.
- An infestation is listed in the changes when any of its parts changes, even if its own line doesn't.
  A new revision that lists a patch's cells in another order counts as changing it.
- Ended infestations are kept for good, without their parts or areas.
- Ground, territory and the region's quota go to the district that asks first, until that district's
  survey leaves them out.
- Ground on another district's ground is an `overlap`. If the cell is in either one's territory too,
  it's also a `trespass`, and may be refused as either.
- A repeat of the latest survey is confirmed whatever order its lines and cells are in. It has to
  have the same rectangles: the same ground or territory cut up another way is stale.
- A survey never expires, and stays, with its territory, even if its district's token is removed.
- Callers that haven't signed in take no place. The server holds eight times as many connections as it
  has places, if it may open that many files. A flood beyond that may have anyone's new connection
  refused while it lasts.
- Any district may read any infestation.
