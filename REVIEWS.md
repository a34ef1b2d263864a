# Reviews

## 2027-01-08, at 7c776e5: no bug found

### What I tried
All of it went through a separate program that imports the package.
- **100,000 random histories against a new, exact model,** through all seven calls. They covered every policy and rule, reply codes, refunds, periods and refusals, with many ties, unsorted lists, odd text, and the extremes of time, value and weight. The only differences were in recency, at values near 2^63 with half-lives of centuries, where README.md allows for error. With that mix left out, there were none.
- **20,000 recency trails against 60-digit arithmetic,** including that mix. All were within README.md's limits.
- **A million events under every policy:** many donors, one trail of a million tied events, 200,000 kinds, a busy donor with and without codes, and ties that expire together. Linking took at most 3.3 s, and a period's comparison of seven rules with up to 200,000 refunds at most 4.3 s.
- **Releasing callers** whose custom rules may panic, and slow/readme.sh. They pass. A caller that edits or forges a `History` doesn't compile.

### For the owner to decide
These do what README.md says, but could hurt a user. Each moves money to "unattributed" with no refusal, in the same total as gifts that nothing preceded. Lookbacks are 30 days, and the rule is even. NOTES.md has them as open questions.

1. **Where events are used up, a donor who answers two appeals only gets one credited.** There's a letter on day 1 and a call on day 2. A gift of 100 on day 3 names the letter, and one of 200 on day 4 names the call. The totals are letter 100, call 0 and unattributed 200. The first gift used up the call, which earned nothing from it. This is the ticket's case 5 with events used up, and follows from "naming an event doesn't change which events an outcome uses up".
2. **A late code loses credit that the gift would have given without it.** There's a letter on day 1 and a call on day 30. A gift of 1,000 on day 32 credits the call if it names nothing, and is unattributed if it names the letter. If events are used up, it still uses up the call, so a gift of 500 on day 33 that names the call is unattributed too.
3. **A code for another subject's event is accepted.** Ann's gift of 1,000 names Bob's letter, and is unattributed. That may be a shared household, but it's also what stale indexes look like after the events are sorted or filtered. Should `link` refuse it, as it does an index that isn't in the list?
4. **A gift made during the call that it names is unattributed, if times are only dates.** There's a call on day 3, and a gift of 1,000 on day 3 names it. The call earns nothing unless `counts_same_time` is set, although the code shows which came first.

## 2027-01-08, at 9a6a761: no bug found

### What I tried
This looked where the review above didn't.
- **One answer against another, with no model,** on 20,000 histories of up to 300 events, with codes and refunds, under every policy and rule. A closed period was the same when all later events, gifts and refunds were removed. Nothing changed when times were shifted by up to 15,000 years, subjects were renamed or the lists were sorted, and other subjects' gifts changed no trail. Negated values gave negated credits, and refunding everything left every net at 0.
- **Other callers.** All 107 tests pass as JavaScript and as Wasm. Records and results go through a caller's JSON, and 64 tasks that share a history get the answers that one does.
- **Growth,** from 100,000 events to 400,000, in seven shapes such as runs that keep breaking and joining, and subjects with a long common prefix. None was quadratic. A statement over a million weights took at most 1.3 s, in orders that trouble a sort.
- **README.md's sizes.** Linking a million events peaked at 171 MB, which is within its figure. It took 1.6 to 1.9 s, or 3.5 to 4.7 s if the first of some repeats is kept, which is about twice what it says. `totals` took 17 more bytes an event for trails of 1,000, but 32 for trails of 1,025, where it says about 24.

### For the owner to decide
These do what README.md says, with no refusal, but could hurt a user. Lookbacks are 30 days, and the rule is even unless a case says otherwise. The refunds ticket asked for the rules behind 1, 4, 5 and 6.

1. **Where events are used up, a cheque that replaces a bounced one credits nothing.** There's a letter on day 1 and a gift of 1,000 on day 5, which bounces on day 10 and is sent again on day 12. The letter nets 0, and 1,000 is unattributed.
2. **If times are only dates, the order of the list can decide who gets everything.** A letter and a call are both on day 1, and a gift of 1,000 is on day 5. `:first` pays the letter and `:last` the call, and swapping the two rows swaps the answers. So events that are loaded one kind after another always favor the same kind. Likewise, if events are used up and gifts of 5 and 1,000 come on one day, a lone letter earns whichever is listed first.
3. **`counts_same_time` doesn't help if only the gifts' times are dates.** A call at 10:00 on day 5 is later than a gift that's dated day 5, so the gift is unattributed even with it set. The caller has to round the events' times down to dates too, which README.md doesn't say.
4. **Where events are used up, an outcome worth 0 takes the credit from a real gift.** There's a letter on day 1, a pledge entered as 0 on day 4, and a gift of 1,000 on day 5. The letter earns 0, and 1,000 is unattributed.
5. **Counting outcomes as 1 each hides the difference between rules.** A letter and then a call precede 1,000 outcomes worth 1. First, even and position (40, 20, 40) all give letter 1,000 and call 0. README.md says to count in millions.
6. **Many tiny refunds drift from the gift's proportions.** A gift of 700 is credited 100 and 200 to letters and 400 to a call, by recency. One refund of 350 takes 200 from the call, but 350 refunds of 1 take 275. The drift is less than one unit for each refund.
7. **Passing only a month's refunds hides one that was entered twice.** A gift of 1,000 on day 5 is refunded in full on day 10, and again on day 40. Each month's statement accepts its own refund, so the letter gives back 2,000. With both in the list, as README.md asks, the second is refused.
8. **Subjects get none of the checking that kinds do.** A gift from "ann" or "Ann " is unattributed after a letter to "Ann". If unknown donors have an empty subject, they're all one donor, so one's gift credits another's letter.
