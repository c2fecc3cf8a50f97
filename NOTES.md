# Notes

## Open questions about the spec
- **Is the price for a kilogram or for the whole lot, and in what currency?** The ledger keeps the
  number that the clerk typed, and does no arithmetic with it, so either will do.
- **How is a mistyped sale corrected?** The spec has no way to, so a recorded sale can't be changed
  or removed.

## Rules that must always hold
1. A sale that a clerk saw confirmed is always in the ledger, under the number that the clerk saw.
2. A failed flush confirms nothing.
3. A retry is recorded once, even after a crash.
4. Two real sales with identical details both count.
5. Recovery trims only an unfinished last write. Damage before that stops the daemon with an
   explanation, and leaves the file as it is.
6. An entry that a clerk saw saved is sent again until the daemon answers it.
7. Only one daemon writes a ledger, and no client can hold up the others.
