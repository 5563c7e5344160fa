# Notes

## Open questions
- **Can an exclusive grant overlap a non-exclusive one?** SPEC.md only rules out two exclusive ones.
  Here it can't, whichever came first, since the exclusive buyer wouldn't get what they paid for. So
  an old exclusive contract that was sold "subject to" an earlier license has to be sent with that
  license's rights left out.
- **Does an offer end when its connection drops?** SPEC.md lists only signing, withdrawal and expiry,
  so here it doesn't. It keeps its rights through a dropped connection or a restart.

## Rules that must always hold
1. Nothing is sold twice. Two contracts or open offers for a title never share a right if either is
   exclusive.
2. The free and taken pieces of an answer cover the question exactly, with no overlap.
3. What's shown as free can be sold, and what's shown as taken is held by the deal that it names.
4. A refusal names the contracts and open offers that stand in the way, and no others.
5. An offer holds its rights until it's signed, withdrawn or expired. It ends once, for good, and
   can't be signed after its deadline.
6. What the server has confirmed isn't lost or altered, even by a crash or a power failure.
