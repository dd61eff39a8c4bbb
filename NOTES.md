# Notes

## Rules that must always hold
1. The shares add up to the whole bill, to the cent.
2. Before rounding, no other split can help a group without hurting one that's no happier. So if some split satisfies every group, this one does.
3. Units that affect every cost identically get equal shares before rounding.
4. When I'm told that no split can satisfy every group, the groups that I'm shown prove it.
5. My share is less than a cent from the exact one, unless every such rounding overcharges a group. If whole cents that are less than five cents from the exact shares can satisfy every group, the printed ones do. With or without `--test`, I'm told when they overcharge a group or have moved further than rounding.
6. A proposal passes exactly when it adds up to the bill and no group pays more than it would alone.
7. No cost, need or price is guessed. One that's missing, repeated or unreadable is refused, and an empty cell between tabs never moves a need to another day.
8. An item whose heading has the word "shared" is never billed as unshared.
9. What a group is said to hire meets its needs, nothing cheaper does, and it adds up to the cost that the split uses.
10. A plan gets the same split as the file that `--costs` prints for it.
11. `--top` never changes a share, a verdict or the exit code. Every group that it leaves out is counted in the line under the table, and so is every overcharged one.

## Other rules
These are the rules that neither SPEC.md nor README.md gives.

### Files
- Files are UTF-8, and lines end with LF or CR LF. Any other line break in the middle of a line is refused, even in a comment.
- Any kind of space can follow a comment's `#`. With none, it starts a name, as in `#2`. So a line that starts with `# 2` is a comment, even if it has an amount, and `--costs` leaves out the space after a unit that's just called `#`, as in `#= 5.00`. It never prints a line that would be read back as a comment.
- Names match whatever their case, and whatever kind or number of spaces is between their words. Invisible characters, such as a soft hyphen or a zero-width space, don't count. Names can't contain `=` or a control character, and only an item's can contain `+`.
- A costs file's units are the names that have a line of their own, in the order of those lines. A plan's are its first item's, in that item's order and as it spells them. An eighth unit is refused.
- An amount has at most two decimal places and no currency sign, and any commas have to separate thousands. The largest is 92,233,720,368,547,758.07.
- A cost or a price can be 0, but not negative. A larger group may cost less than a smaller one.

### Splits
- A share can be negative, which means that the unit is paid to take part.
- A group that pays just what it would alone is satisfied, and a single unit is a group like any other. So when every split overcharges somebody, a unit may pay more than its own cost. Some books call this version the prenucleolus.
- The shares in cents are the rounding whose worst overcharge is least. Only the worst counts, so when some group has to be overcharged, an odd cent can overcharge another that the exact shares satisfy. But if every rounding overcharges a group, and moving each share by less than five cents can satisfy them all, the shares move. Of the choices that are left either way, the nearest to the exact shares is taken. In a tie, the first unit pays an odd cent if it can, then the second, and so on.
- The groups that prove an overcharge are among those that the exact shares overcharge the most. Each is listed once, with the smallest whole counts that work, and there are no more of them than there are units. They needn't overlap, as when the bill is more than the units' own costs put together.
- Savings are worked out from the shares in whole cents.
- A proposal that doesn't add up still has its savings shown. One that leaves out a unit is wrong input.

### Options
- A run takes a costs file or a plan, and at most one of `--test`, `--hire` and `--costs`. The last two need a plan. An option that takes a value, such as `--test` or `--top`, is refused if it's given twice.
- The N of `--top` is a whole number without commas. The table keeps just N groups even if the next is tied with the last of them, and its columns are only as wide as the headings and those rows need.

### Plans
- Every item has an offer, and no units but the first item's. An item can't be repeated, and nor can a size or a unit within one.
- A unit's line has at least one day, and as many as the item's first such line.
- Any line with `=` is a unit's, even if it starts with a bracket. `shared` and `for` are written in lower case.
- An invisible character doesn't hide the word "shared" in an item's name. The name has the word if it's there either with those characters or without them.
- A mistake in an item as a whole, such as a missing offer or unit, names the item's own line.
- If any group's cost is above the largest amount, the plan is refused, even for `--hire` of a cheaper group.
- The table of hires has a row for each item and day with a need above 0, and lists the largest pieces first. Its days, needs, counts and sizes have no commas.
