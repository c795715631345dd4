# Notes

## Rules that must always hold
1. An entity's value is the last one that I stored for it, whatever happens to other entities.
2. A column never has holes: it has one value for each of its entities, side by side.
3. A group's front section holds exactly the entities that are in both columns, in the same order in both.
4. A join visits every entity that has all the required properties and none of the excluded ones, once, with its own values, and visits no other.
5. A join is driven by its smallest required column.
6. A removal or a destruction that I request during a join takes effect after the join, and doesn't change what the join visits. Requesting it again changes no answer, and memory doesn't grow with the repeats.
7. Once I destroy an entity or empty its world, its handle is never alive again, however often its number is reused. The one exception is when I replace the whole world.
8. No two living entities share a number, and destroying one changes no other's life or values.
9. A new entity starts with no values, because a new world has none and a destroyed entity leaves none behind.
10. An emptied world is like a new one: nobody is alive in it, none of its columns or groups has a value, it hands out the same numbers, and it takes no more memory.

## Other rules
- When required columns tie for smallest, a filter's count as named after the joined columns, and after a group's front section.
- A new entity goes at the end of its column, and replacing a value doesn't move it. In a group, completing or breaking a pair reorders both columns.
- Requesting a removal for an entity that the column doesn't have does nothing.
- Destroying an entity reorders each column and group as its `remove` would.
- A type with a `remove_values` of its own needs a line for `Clearable` too, but only in a program that empties its world.
