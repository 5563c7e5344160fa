# Reviews

## 2027-01-08, at 0777198
**No bug found.**

### What I tried, on the built server
- 12,000 random deals, amendments, releases, endings and searches, with 35 kills and restarts, against
  a model that I wrote separately. They had Canada's parts, groups, exceptions and very long lists.
- 1,400 repeats and searches on data from the build before Quebec. Both builds gave the same replies.
- Odd terms, dates, titles and JSON. Strangers, and clients that are silent, slow or half closed.
- Six callers racing for the same rights while the server was stopped or killed. Nothing was sold
  twice, and nothing that was confirmed was lost.
- Writes that fail, two servers on one folder through a link, and data files that were cut short,
  removed, or replaced while in use. See 7 below.
- The largest refusal (20,000 entries and 79 MB, in 0.7 s), an answer of 18,588 pieces (0.1 s), 60,000
  contracts sent before reading a reply (8 s), and 8,000 offers that expire together.

### For the owner to decide
I saw each of these. None breaks a rule as it's written, but each could hurt. P stands for "from 2028
through 2032".

1. **A title that's typed in a way that README.md doesn't list becomes a second book.** I added
   "Ender's Game" and "Ender´s Game" (U+00B4, a key on German keyboards), and each took an exclusive
   contract for "French audio, France, P". So did "Hawai'i" and "Hawaiʻi" (U+02BB), and "Işık" and
   "IŞIK". Should these count as one title? Twins in old data also stay apart, as you decided.
2. **A part of a country can be sold twice by following README.md,** which says that whatever has no
   name counts as unlisted. With "English audio, UK, P" sold, "Scotland" gets `bad_terms`, and
   "English audio, unlisted territories, P" is free and can be signed. Should staff be told to enter a
   part of a listed country, language or format as the whole of it?
3. **A release that says "non-exclusive" gives up exclusive rights too.** A contract had "English
   ebook, US and Canada, P" and "non-exclusive English ebook, France, P". Releasing "non-exclusive
   English ebook, worldwide except US, P" left only the US, so exclusive Canada was gone. Should that
   word be refused in a release?
4. **An amendment without `from` moves an offer's start.** An offer for "French audio, France, P" was
   amended to "French audio, France and Belgium, for five years". It then ran from 2027-01-08, the day
   it was sent, through 2032-01-07, and no longer held the rest of 2032. Should it need `from`?
5. **Some lists can be read in two ways, and only the reply's terms show which was taken.** A contract
   for "French audio, Quebec, Canada, P" is saved as all of Canada, and one for the rest of Canada is
   then refused. "Worldwide except the EU, and Norway" leaves Norway out, as you decided. Should
   "Quebec, Canada" be refused as unclear?
6. **Anyone on the staff can change anyone's deal, and it doesn't record who did.** Bob voided Ann's
   contract, and the deal still names only Ann. Is a record wanted?
7. **Damage to the very end of the data loses the last change, and the server still starts.** I killed
   it after a confirmed contract, and cut 30 bytes off its journal. The contract was gone, and only the
   log said that bytes were removed, as it would for a write that a crash interrupted. With 200 bytes
   cut, it refused to start. Should whoever restores or moves the data be told to read the log?

### What README.md calls proved
In a scratch copy, `stet prove` still passed with these three slips, none of which is in the program.
README.md is corrected for them in the next commit.
- Ignoring the revision in `Amendment.is_repeat_of`, so that a new amendment can be taken for a repeat,
  and be confirmed without being made.
- Refusing every release from a deal with several grants, in `Change.applied_to`.
- Giving revision 1 in every `deal` reply, in `deal_reply`.

That copy also lacked the run-time check for clashes, which bears out that the proof doesn't lean on it.

## 2027-01-08, at 95f7307
A second review, which looked where the first didn't. **One small bug, at the very edge of the limits.**
I found no wrong answer, no right that was sold twice under the same name, and no lost data.

### The bug
**A connection with many searches for long lists of titles is cut off without a word.**
- Input: add 4,500 titles, "Book 0" to "Book 4499". On one connection, send 1,000 searches for "French
  audio, France, for five years", each with its own id and with all of those in `titles`. Read the
  replies while sending. Each line has 53 KB.
- Right answer: every search gets its `rights` and its `done`. README.md lets a line have 64 KB and a
  connection 1,000 open calls, and has no other limit on `titles`.
- What it did, in each of three runs: it sent about 1,000 `rights`, and dropped the connection with no
  `done`, `error` or `closing`. The log said "task stopped: Memory". The server stayed up.
- With 9,000 titles named "0" to "8999", it was dropped after about 500 replies, and an offer that had
  been made on that connection was still open afterward. With 4,000 titles, 999 searches all finished.
  So only a large catalog and an unusual app would meet this.

### What else I tried
All of it was on the built server, except for the clock.
- Every pair of territories and of languages, as a list and as exceptions (200,906 terms), and 39,474
  periods around 2028 and 2100. Each was said back as I had worked it out separately.
- 71,564 spellings of titles, from the characters below U+20000 that have another case or form. Only the
  Turkish ı, which NOTES.md names, made a second book.
- 39,000 contracts saved by the first version, and as many by the one before amendments, with 30 kills
  as this one started on them. The answers were the same. An offer that ran out in between was expired.
- Going back to three older versions. Each refuses the data once this one has saved a deal. Until then
  it opens the data and answers rightly, so README.md's "once this one has started on it" is too strong.
- Ten handovers to a new process (`STET_TAKE_OVER`) while four callers raced. All 86,013 confirmed
  contracts were kept, and none clashed.
- 100,000 amendments to one deal and then a kill, and 30,000 follows and cancels beside 999 open offers.
  Memory and the data folder stayed small, and the last revision was kept.
- 2,000 connections that searched and followed one offer while it was amended and signed.
- The one-minute limits in real time, split lines, 16 MB sent unread, and a cancel in 50,000 titles.
- An answer of 19,789 pieces with long wording (77 MB, in 0.9 s), and a bestseller with 1,000 lifelike
  contracts (3,156 pieces, in 0.02 s).
- The clock stepped by 5 seconds to an hour, either way, during a hold, in a simulation.

### For the owner to decide
I saw each of these. None breaks a rule as it's written, but each could hurt. They're numbered on from
the first review's, and P is the same.

8. **"France" and "the EU" leave out France's overseas departments.** Exclusive contracts for "French
   audio, France, P" and "French audio, Réunion and Martinique, P" were both signed. So were ones for
   the EU and Réunion, and for the US and Puerto Rico. README.md says that no other country is divided,
   so staff may not think to list them. Should it say that a place with its own name is separate?
9. **"The EU" means today's members, even in an old contract.** With "English ebook, the EU, from 2015
   for 20 years" saved, "English ebook, UK, P" was signed too. Should staff be told to add the UK where
   the paper includes it?
10. **An open offer keeps a real contract out, and the rest of that contract then shows as free.** With
    an offer open for "Zulu audio, Peru, P", an existing contract for "Zulu audio, worldwide, from 2020
    through 2035" was refused, and Chile was still free. Should the app have to load all of a title's
    contracts before anyone makes an offer on it?
11. **A signature that's sent in time is lost if the app isn't reading its replies.** I made an offer
    with a hold of 10 seconds, searched 2,000 titles, sent `sign` after 1 second, and read nothing for
    10 more. It got "this deal is expired". Reading at 100 KB a second, it waited 2 seconds. NOTES.md
    only warns of a slow disk. Should the app be told to keep reading, or to sign on another connection?
12. **Seven ordinary releases can be too many for a contract.** From "all languages all formats,
    worldwide, from 2020 in perpetuity" I released "French audio, France, from 2028 in perpetuity", then
    German audio in Germany, and so on. Six left 19 grants, and the seventh got `bad_terms`, so rights
    that have reverted stay taken. Is 20 enough?
13. **A title with an invisible direction mark is refused, for a reason that isn't true of it.** Hebrew
    and Arabic titles often have one when they're pasted. With U+200E, U+200F or U+202B in it, a title
    gets "must be 1 to 300 bytes on one line, with no space at either end". Should those count as
    nothing, as U+200B does?
14. **A mistyped `--data` starts an empty server,** and only the log says so. Once the app added a title
    again, I could offer rights that were sold in the real folder. With `DATA_THERE=1` it refuses to
    start instead. Should README.md say to set that?
