# Notes

## Open questions
- **Which columns does a removal in a join apply to?** The spec doesn't say. The visitor chooses one of the columns that the join edits, or all of them. There's no registry of columns, so nothing removes an entity from every column at once.
- **What if a join fails partway?** The removals that were requested so far still take effect, just as the edits that were made so far stay.
- **Can a column be in two groups?** No, since each group would need the column in an order of its own. But nothing refuses it: a column that's used again after `Group.bind` is copied without a warning, and the two then drift apart. Making `Column` a `unique type` would refuse that, and would also stop users from copying a column or a world that holds one.
- **How much memory may an index take?** The spec gives no limit. A large column spends up to about 170 slots on an entity to keep it out of the hash table, so a million entities that are 100 apart take about 450 MB. A lower limit would save most of that, and make their joins several times slower.

## Rules that must always hold
1. An entity's value is the last one that I stored for it, whatever happens to other entities.
2. A column never has holes: it has one value for each of its entities, side by side.
3. A group's front section holds exactly the entities that are in both columns, in the same order in both.
4. A join visits every entity that has all the required properties and none of the excluded ones, once, with its own values, and visits no other.
5. A join is driven by its smallest required column.
6. A removal that I request during a join takes effect after the join, and doesn't change what the join visits.

## Other rules
- If required columns tie for smallest, the one that's named first drives the join, and a filter's come last.
- A group's join is driven by its front section, unless the filter requires a column that's smaller than that.
- A new entity goes at the end of its column, and replacing a value doesn't move it. In a group, completing or breaking a pair reorders both columns.
- Requesting a removal twice, or for an entity that the column doesn't have, does nothing more.
