# Notes

## Open questions
None.

## Rules that must always hold
1. The shares add up to the whole bill, to the cent.
2. Before rounding, no other split can help a group without hurting one that's no happier. So if some split satisfies every group, this one does.
3. Units that affect every cost identically get equal shares before rounding.
4. When I'm told that no split can satisfy every group, the groups that I'm shown prove it.
5. My share is less than a cent from the exact one, unless every such rounding overcharges a group. If whole cents that are less than five cents from the exact shares can satisfy every group, the printed ones do.
6. A proposal passes exactly when it adds up to the bill and no group pays more than it would alone.
7. No cost is guessed. One that's missing, repeated or unreadable is refused.
8. What a group is said to hire meets its needs, nothing cheaper does, and it adds up to the cost that the split uses.
9. A plan gets the same split as the file that `--costs` prints for it.
10. No need or price is guessed.
11. `--top` never changes a share, a verdict or the exit code.
12. Every group that's left out of a table is counted in the line under it, and so is every overcharged one.
13. An item whose heading has the word "shared" is never billed as unshared.
14. An empty cell between tabs never moves a need to another day.
15. With or without `--test`, I'm told when the nucleolus in cents overcharges a group or has moved further than rounding.

## Other rules
- At most seven units share a bill, and an eighth is refused.
- In a costs file, the units are the names that have a line of their own, in the order of those lines.
- Names match whatever their case, and whatever kind or number of spaces is between their words. Invisible characters, such as a soft hyphen or a zero-width space, don't count. Names can't contain `=` or a control character, and only an item's can contain `+`.
- Any kind of space can follow a comment's `#`. With none, it starts a name, as in `#2`. So a line that starts with `# 2` is a comment, even if it has an amount.
- Files are UTF-8, and lines end with LF or CR LF. Any other line break in the middle of a line is refused, even in a comment.
- An amount has at most two decimal places and no currency sign, and any commas have to separate thousands. The largest is 92,233,720,368,547,758.07.
- A cost can be 0, but not negative. A larger group may cost less than a smaller one.
- A share can be negative, which means that the unit is paid to take part.
- A group that pays just what it would alone is satisfied.
- A single unit is a group like any other. So when every split overcharges somebody, a unit may pay more than its own cost. Some books call this version the prenucleolus.
- If every rounding overcharges a group, shares may move by less than five cents to satisfy them all, and the report says so. If that doesn't help either, it takes the rounding that overcharges least, says so and exits with 1.
- Rounding minds only the worst overcharge. So when some group has to be overcharged, an odd cent can overcharge another that the exact shares satisfy.
- Among roundings with the same worst overcharge, the nearest to the exact shares is taken. In a tie, the first unit pays an odd cent if it can, then the second, and so on. The same goes for the splits that satisfy every group when no rounding does.
- Groups are listed with the least happy first, and their savings are worked out from the shares in whole cents.
- A run tests one proposal, so a second `--test` is refused.
- A proposal that doesn't add up fails, and its savings are still shown. One that leaves out a unit is wrong input.
- The groups that prove an overcharge are among those that the exact shares overcharge the most. Each is listed once, with the smallest whole counts that work, and there are no more of them than there are units.
- The groups that prove an overcharge needn't overlap, as when the bill is more than the units' own costs put together.
- `--top N` cuts only the table of savings, and never the groups that prove an overcharge. It keeps the first N groups, even if the next is tied with the last of them, and its columns are only as wide as the headings and those rows need.
- A table that's cut is followed directly by a line such as `Not shown: 5 more groups, 2 overcharged.` The second count is left out if it's 0.
- N is a whole number from 1 to 1000, without commas. Any other N is refused, and so is a second `--top`, or `--top` with `--hire` or `--costs`.

### Plans
- Each day, a group needs the sum of its units' needs, or only the largest if the item is `shared`. It hires the cheapest pieces whose sizes add up to at least that. In a tie it takes the fewest pieces, then the most of the largest size, then of the next. Its cost is the total over all items and days.
- The units are the first item's, in its order and as it spells them. Every item has an offer, and one line for each of those units and no others.
- Sizes are 1 to 10000 and needs 0 to 10000, as whole numbers without commas. A price can be 0, but not negative.
- Any kind of space can come before a unit's first need or after its last. A size can have zeros before it, though a need can't.
- A unit's line has at least one day, and as many as the item's first such line.
- An item can't be repeated, and nor can a size or a unit within one.
- Any line with `=` is a unit's, even if it starts with a bracket. `shared` and `for` are written in lower case.
- An invisible character doesn't hide the word "shared" in an item's name. The name has the word if it's there either with those characters or without them.
- A mistake in an item as a whole, such as a missing offer or unit, names the item's own line.
- If any group's cost is above the largest amount, the plan is refused, even for `--hire` of a cheaper group.
- The table of hires has a row for each item and day with a need above 0, and lists the largest pieces first. Its days, needs, counts and sizes have no commas.
- `--hire` and `--costs` need `--rates`, and exit with 0 whether or not a split can satisfy every group. A run takes a costs file or a plan, and at most one of `--test`, `--hire` and `--costs`.
- `--costs` never prints a line that would be read back as a comment. For a unit that's just called `#`, it leaves out the space after that, as in `#= 5.00`.
