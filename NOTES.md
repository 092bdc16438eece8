# Notes

## Open questions about the spec
- **Whose weekday effects?** Each size is fitted by itself, with a level for each site and weekday
  effects that the sites share. So a site that fills every Monday still gets an estimate, from how
  busy Mondays are elsewhere. The cost is that a site with an unusual week is fitted badly.
- **Where does a site that always filled rank?** Its loss has no estimate, but it's the plainest
  case for more doors, so it comes first.
- **Is demand by the parcel's size or the compartment's?** By the parcel's, if the log gives it.
  Otherwise a small parcel that overflowed into a medium compartment counts as medium.

## Rules that must always hold
1. A log that puts two parcels in one compartment is rejected, and a consistent log never is.
2. A size counts as unavailable only when it and every larger size are full.
3. Estimated demand is never below the deposits actually seen.
4. A site that always filled gets only a lower bound.
5. A size that was never unavailable has lost nothing.
6. The ranking lists every site once, and a site that loses more never comes after one that loses
   less, apart from those that always filled.
7. The order of the rows in the files doesn't change the answer.
