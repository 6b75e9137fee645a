# Notes

## Open questions about the spec
- **Do cells that meet only at a corner touch?** Here they do. It's the cautious reading: it joins
  more patches, and calls fewer infestations contained.
- **How does the peer know where the borders are, and what's been surveyed?** Each survey lists the
  ground that it covered. Any cell that's in nobody's survey is unsurveyed, even if it's open water
  or outside the region. Districts are trusted to list only their own ground.
- **Should a patch that lists no cells be believed on ground that's all edge,** such as a verge one
  cell wide? Here it is, so it's contained, since a small patch needn't reach the side of its cell.
  It could be refused instead.
- **Should each district have its own borders and its own share of the region's quota?** Here both
  go to whoever asks first. So one mistaken rectangle blocks a neighbor's surveys, and 20 of the
  largest surveys block a 21st district's, until their senders revise them.
- **Which district leads?** The one with the most area in the infestation. In a tie, it's the one
  whose name sorts first.
- **Who keeps the identity in a merge or a split?** Nobody. The results get new identities, and the
  old ones become their parents.
- **Which earlier patch does a revised one continue?** Each of its district's that had the same name
  or any of the same cells. So if a piece splits off with a new name and none of the old cells, it
  brings no ancestry with it. And if a district swaps two patches' names, both identities end, and
  each new one descends from both. A survey could instead name each patch's predecessors.
- **Do callers need every state that an infestation passed through?** Here they get every identity,
  but only its latest state, so that an old "contained" is never reported.
- **Is there more than one species?** The spec names none, so one peer maps one weed.

## Rules that must always hold
1. Two patches share an identity exactly when a chain of touching patches connects them.
2. An infestation's area is the exact sum of its parts.
3. An infestation is never reported as contained while it touches a border whose other side hasn't
   been surveyed.
4. Every infestation has one lead district, and no district has more of it than the lead does.
5. If I collect the changes, I have every infestation as it now is. Ancestry is never rewritten, and
   an identity that has ended is never used again.
6. Only my district can change my survey. It's taken whole or not at all, and once it's confirmed,
   neither a crash nor a late copy of an older one undoes it.

## Other rules
- Two patches of one district are joined if their cells touch, just as those of two districts are.
- Districts are trusted to list every border cell of a patch. One that lists none is contained.
- Each query is answered from the map as it was when the reply began, even if a survey opens an
  infestation while the reply is being read.
- When memory is short, even a survey that only withdraws patches may be turned away.
- The grid's outer edge has no other side, so it doesn't leave an infestation open.
- An infestation keeps its identity as it grows, shrinks or gains a newly reported patch.
- One whose patches are all gone ends with no children, whether they were cleared or their ground
  was withdrawn. If they're reported again, by any district, they don't descend from it.
- An infestation is listed in the changes when any of its parts changes, even if its own line doesn't.
  A new revision that lists a patch's cells in another order counts as changing it.
- Ended infestations are kept for good, without their parts or areas.
- Ground belongs to the district that surveyed it first, until that district's survey leaves it out.
- A repeat of the latest survey is confirmed whatever order its lines and cells are in. It has to
  have the same rectangles: the same ground cut up another way is stale.
- A survey never expires, and stays even if its district's token is removed.
- Any district may read any infestation.
