# Notes

## Open questions
- **Is seven the most units that can share a bill?** The spec gives the costs of "each combination of up to seven units". The whole bill is the cost of all the units together, so it's taken to be one of those, and an eighth unit is refused.
- **When every split overcharges somebody, may a single unit be the one?** The spec defines the nucleolus as the split that makes the least happy group as happy as possible, so one unit is a group like any other. Some books first rule out charging a unit more than its own cost, and call this version the prenucleolus. The two are the same whenever some split satisfies every group.
- **What if only a split in fractions of a cent satisfies every group?** Each share stays within a cent of the nucleolus. If every such rounding overcharges a group, the command takes the one that overcharges least, and says so. It doesn't look for whole-cent splits that are further away.

## Rules that must always hold
1. The shares add up to the whole bill, to the cent.
2. Before rounding, no other split can help a group without hurting one that's no happier. So if some split satisfies every group, this one does.
3. Units that affect every cost identically get equal shares before rounding.
4. When I'm told that no split can satisfy every group, the groups that I'm shown prove it.
5. Rounding moves my share by less than a cent, and overcharges no group if another rounding would avoid that.
6. A proposal passes exactly when it adds up to the bill and no group pays more than it would alone.
7. No cost is guessed. One that's missing, repeated or unreadable is refused.
