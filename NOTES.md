# Notes

## Open questions
None.

## Rules that must always hold
1. Nothing is sold twice. Two contracts or open offers for a title never share a right if either is
   exclusive, whichever came first.
2. The free and taken pieces of an answer cover the question exactly, with no overlap.
3. What's shown as free can be sold, and what's shown as taken is held by the deal that it names.
4. A refusal names the contracts and open offers that stand in the way, and no others.
5. An offer holds its rights until it's signed, withdrawn or expired. It ends once, for good, and
   can't be signed after its deadline.
6. What the server has confirmed isn't lost or altered, even by a crash or a power failure.
7. A question, a deal or a piece has all of the unlisted languages or none of them, and the same goes
   for formats and territories. There are no words for just some of them.
8. Typing a title in any of the ways that README.md lists never makes a second book, or hides a deal
   on the first.
9. Every title and deal that's already saved can still be reached, and that includes twins.
10. Terms in a reply can be sent back as they are.

## Other rules
- Any member of staff may see, sign, withdraw or void any deal. A deal records only who first sent it.
- A title has to be added before it's used, so that a misspelled one never seems to be all free.
- Titles are never renamed or removed. Case follows Unicode's default rules, so "Maße" is "Masse", and
  the Turkish "IŞIK" isn't "Işık". Refs and buyers are compared exactly.
- All titles of which nothing is left look alike. So if old data has just one, any of them finds it.
- An offer outlasts its connection, and a restart.
- A ref is never reused, even after its deal ends. A refused request doesn't use up its ref.
- A repeated offer keeps its first deadline and start. A hold can't be extended.
- A connection's other calls wait while its change is saved. A signature counts from when its turn
  comes, so on a slow disk one that was sent in time can be too late.
- Terms are exclusive unless they say otherwise. A non-exclusive question is only blocked by
  exclusive deals.
- An old exclusive contract that was sold "subject to" an earlier license has to be sent with that
  license's rights left out.
- An exception has to be part of the list before it, so "the EU except Norway" is refused.
- A name that's given twice after "except" covers itself, so it's refused.
- Unclear exceptions are refused even in a repeat of a deal that an earlier version saved. `follow`
  still gets that deal, and its terms as they're given there can be sent again.
- A period that starts on a day that its last month lacks, such as February 29, ends with that month.
- A search answers for each title as it is when its turn comes, so it may see calls that were sent
  after it. Titles come in the order listed, or else in the order of their lower-case names' bytes.
- A right that several non-exclusive deals hold is put down to one of them, and to a contract before
  an offer. A refusal lists them all.
- A search shows an offer's rights as free from its deadline on. It first waits for any change that's
  still being saved, which may be that offer's signature, and shows them as taken if a failing disk
  can't say. The offer's call ends once the expiry is saved, which a full disk can delay.
- A client that closes only its sending side still gets the rest of its searches, but not the endings
  of its offers.
- A client that has signed in may stay silent for any time. Otherwise it has a minute, as it has to
  finish a line. One that reads nothing for a minute while its replies are backed up is disconnected.
