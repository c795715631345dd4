# Notes

## Open questions
- Should entities be able to move to a world with another type of columns? Building a world around a record of entities is refused, since that can revive the dead, and it was the only way to do so.

## Rules that must always hold
1. An entity's value is the last one that I stored for it, whatever happens to other entities.
2. A column never has holes: it has one value for each of its entities, side by side.
3. A group's front section holds exactly the entities that are in both columns, in the same order in both.
4. A join visits every entity that has all the required properties and none of the excluded ones, once, with its own values, and visits no other.
5. A join is driven by its smallest required column.
6. A removal that I request during a join takes effect after the join, and doesn't change what the join visits.
7. Once I destroy an entity, its handle is never alive again, however often its number is reused or its world is emptied. Emptying destroys entities too. The one exception is when I replace the whole world.
8. No two living entities share a number, and a destroyed entity leaves no value behind for its number's next owner.
9. Destroying an entity changes no other entity's life or values, and requesting it doesn't change what the join visits.
10. After I empty a world, nobody is alive in it, and none of its columns or groups has a value.
11. An emptied world hands out the same numbers as a new one would, and takes no more memory.
12. A new world has no values, so its entities start with none.
13. Requesting a removal again changes no answer, and memory doesn't grow with the repeats.

## Other rules
- If required columns tie for smallest, the one that's named first drives the join, and a filter's come last.
- A group's join is driven by its front section, unless the filter requires a column that's smaller than that.
- A new entity goes at the end of its column, and replacing a value doesn't move it. In a group, completing or breaking a pair reorders both columns.
- Requesting a removal for an entity that the column doesn't have does nothing.
- A column is in one group at most.
- Destroying an entity reorders each column and group as its `remove` would.
- Emptying a world starts its numbers again, but not its handles: later ones differ from all the earlier ones, and sort after them.
- A type with a line of its own for `Columns` needs one for `Clearable` too, but only in a program that empties its world.
