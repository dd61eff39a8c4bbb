# Notes

## Open questions
- **Is seven the most units that can share a bill?** The spec gives the costs of "each combination of up to seven units". The whole bill is the cost of all the units together, so it's taken to be one of those, and an eighth unit is refused.
- **When every split overcharges somebody, may a single unit be the one?** The spec defines the nucleolus as the split that makes the least happy group as happy as possible, so one unit is a group like any other. Say that A costs 100 and B and C 1,000 each, A adds 100 to either, B + C costs 1,000, and the bill is 1,500. Then A pays 300, so that it's overcharged by just as much as B + C. Some books first rule out charging a unit more than its own cost, and call this version the prenucleolus. By theirs, A would pay 100, and B + C would be overcharged by 400. The two are the same whenever some split satisfies every group.
- **If every rounding overcharges a group, may a share move by a cent or more?** The spec promises a split that satisfies every group, and doesn't say how to round. So it's taken that it may, by less than five cents, and the report says so. The alternative is to stay within a cent of the nucleolus, and overcharge a group. If the search finds nothing, as when four units each have to pay 0.505, the command takes the rounding that overcharges least, says so and exits with 1. No groups' costs can prove that case, since the exact shares satisfy them all. No sheet is known where a longer search would help, but none is ruled out.
- **When some group has to be overcharged, should rounding spare the others?** It only keeps the worst overcharge as small as it can. So an odd cent can overcharge a group that the exact shares satisfy, where another rounding wouldn't. The alternative is to compare the next worst too, and so on, before the rules on nearness and ties.

## Rules that must always hold
1. The shares add up to the whole bill, to the cent.
2. Before rounding, no other split can help a group without hurting one that's no happier. So if some split satisfies every group, this one does.
3. Units that affect every cost identically get equal shares before rounding.
4. When I'm told that no split can satisfy every group, the groups that I'm shown prove it.
5. My share is less than a cent from the exact one, unless every such rounding overcharges a group. If whole cents that are less than five cents from the exact shares can satisfy every group, the printed ones do.
6. A proposal passes exactly when it adds up to the bill and no group pays more than it would alone.
7. No cost is guessed. One that's missing, repeated or unreadable is refused.

## Other rules
- The units are the names that have a line of their own, in the order of those lines.
- Names match whatever their case, and whatever kind or number of spaces is between their words. Invisible characters, such as a soft hyphen or a zero-width space, don't count. Names can't contain `+`, `=` or a control character.
- Any kind of space can follow a comment's `#`. With none, it starts a name, as in `#2`. So a line that starts with `# 2` is a comment, even if it has an amount.
- Files are UTF-8, and lines end with LF or CR LF. Any other line break in the middle of a line is refused, even in a comment.
- An amount has at most two decimal places and no currency sign, and any commas have to separate thousands. The largest is 92,233,720,368,547,758.07.
- A cost can be 0, but not negative. A larger group may cost less than a smaller one.
- A share can be negative, which means that the unit is paid to take part.
- A group that pays just what it would alone is satisfied.
- Among roundings with the same worst overcharge, the nearest to the exact shares is taken. In a tie, the first unit pays an odd cent if it can, then the second, and so on. The same goes for the splits that satisfy every group when no rounding does.
- Groups are listed with the least happy first, and their savings are worked out from the shares in whole cents.
- A run tests one proposal, so a second `--test` is refused.
- A proposal that doesn't add up fails, and its savings are still shown. One that leaves out a unit is wrong input.
- The groups that prove an overcharge are among those that the exact shares overcharge the most. Each is listed once, with the smallest whole counts that work, and there are no more of them than there are units.
- The groups that prove an overcharge needn't overlap, as when the bill is more than the units' own costs put together.
