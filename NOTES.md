# Notes

## Open questions about the spec
- **Do cells that meet only at a corner touch?** Here they do. It's the cautious reading: it joins
  more patches, and calls fewer infestations contained.
- **How does the peer know where the borders are, and what's been surveyed?** Each survey lists the
  ground that it covered. Any cell that's in nobody's survey is unsurveyed, even if it's open water
  or outside the region. Districts are trusted to list only their own ground.
- **Which district leads?** The one with the most area in the infestation. In a tie, it's the one
  whose name sorts first.
- **Who keeps the identity in a merge or a split?** Nobody. The results get new identities, and the
  old ones become their parents.
- **Is there more than one species?** The spec names none, so one peer maps one weed.

## Rules that must always hold
1. Two patches share an identity exactly when a chain of touching patches connects them.
2. An infestation's area is the exact sum of its parts.
3. An infestation is never reported as contained while it touches a border whose other side hasn't
   been surveyed.
4. Every infestation has one lead district, and no district has more of it than the lead does.
5. If I collect the changes, I miss nothing. Ancestry is never rewritten, and an identity that has
   ended is never used again.
6. Only my district can change my survey. It's taken whole or not at all, and once it's confirmed,
   neither a crash nor a late copy of an older one undoes it.
