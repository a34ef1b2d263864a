# Reviews

## 2027-01-08, at 7c776e5: no bug found

### What I tried
All of it went through a separate program that imports the package.
- **100,000 random histories against a new, exact model,** through all seven calls. They covered every policy and rule, reply codes, refunds, periods and refusals, with many ties, unsorted lists, odd text, and the extremes of time, value and weight. The only differences were in recency, at values near 2^63 with half-lives of centuries, where README.md allows for error. With that mix left out, there were none.
- **20,000 recency trails against 60-digit arithmetic,** including that mix. All were within README.md's limits.
- **A million events under every policy:** many donors, one trail of a million tied events, 200,000 kinds, a busy donor with and without codes, and ties that expire together. Linking took at most 3.3 s, and a period's comparison of seven rules with up to 200,000 refunds at most 4.3 s.
- **Releasing callers** whose custom rules may panic, and slow/readme.sh. They pass. A caller that edits or forges a `History` doesn't compile.

### For the owner to decide
These do what README.md says, but could hurt a user. Each moves money to "unattributed" with no refusal, in the same total as gifts that nothing preceded. Lookbacks are 30 days, and the rule is even. NOTES.md has them as open questions.

1. **Where events are used up, a donor who answers two appeals only gets one credited.** There's a letter on day 1 and a call on day 2. A gift of 100 on day 3 names the letter, and one of 200 on day 4 names the call. The totals are letter 100, call 0 and unattributed 200. The first gift used up the call, which earned nothing from it. This is the ticket's case 5 with events used up, and follows from "naming an event doesn't change which events an outcome uses up".
2. **A late code loses credit that the gift would have given without it.** There's a letter on day 1 and a call on day 30. A gift of 1,000 on day 32 credits the call if it names nothing, and is unattributed if it names the letter. If events are used up, it still uses up the call, so a gift of 500 on day 33 that names the call is unattributed too.
3. **A code for another subject's event is accepted.** Ann's gift of 1,000 names Bob's letter, and is unattributed. That may be a shared household, but it's also what stale indexes look like after the events are sorted or filtered. Should `link` refuse it, as it does an index that isn't in the list?
4. **A gift made during the call that it names is unattributed, if times are only dates.** There's a call on day 3, and a gift of 1,000 on day 3 names it. The call earns nothing unless `counts_same_time` is set, although the code shows which came first.
