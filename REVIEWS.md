# Reviews

## 2027-01-07, of d21cf90 (worlds and emptying)
No bug found.

### What I tried
All of it was done from programs that import the package.
- **Against Maps, in an optimized build.** 3,000 random runs of all eight joins, with seven filters and visitors that edit, remove and fail. Columns had from none to over 140,000 entities, with sizes around 64, 256 and 65,535, and numbers that were dense, spread out, or at both ends of the u32 range. Also 1,500 worlds of four levels each, with requested destructions, handles from earlier levels, values stored by mistake, and copies. Every answer agreed.
- **Size and time.** A million numbers in seven patterns, numbers that keep counting up, a column that keeps crossing 65,535 values, and 12 million entities 110 apart, whose index is over 4 GB. Nothing was wrong or took far too long. Emptying a million entities took 4.4 ms, and the next level ran about as fast as in a new world.
- **Other types.** Text, NaN, optionals, Maps, trees, functions, a unique type and a column as values, and worlds with private fields, nested records, tuples, or their own `Columns` and `Clearable`. Each importing program still proved, and those that I ran gave the right answers. So did a visitor that sleeps.
- **Misuse.** The compiler refused `clear` from a group's join, update or `edit_columns`, through a helper or a getter, and under a filter on one of the world's columns. It also refused changes to a stored filter's column.

### For the owner to decide
I saw each of these. An owner could fairly accept them, but they could hurt a user.
1. **A short name for a column gets past the refusal.** After `health = world.columns.health`, a visitor of `join(health, …)` may call `world.destroy` or `world.clear`, with no error or warning, as the join then walks a copy. With entities 0 to 3, a visitor that destroyed 3 was still given 3. It stored 99 under each number that it was given, and the next entity to be created had that 99. `edit health = …` is refused. Does the ticket's case 7 mean to cover this?
2. **Replacing a world revives handles.** Copy a world as `saved`, create and destroy an entity, then do `world = saved` and create another: the destroyed handle is alive again. The same happens if a level is restarted by `world = World.new(…)` and not by `clear`. Likewise, one world's first handle destroys another world's first entity. README.md's first limit covers these, but a game that loads a checkpoint could meet them.
3. **A world's entities can be replaced without its columns.** `world.entities = World.new(…).entities` compiles, as does assigning to `entities` inside `with_destructions`. Every value stays, for the next entities to inherit, and old handles come back to life.
4. **A value under a dead number goes to its next owner.** Empty a world, store 99 under 0, and create an entity: it has 99. This is README.md's second limit.
5. **Binding a column that's still in use copies it.** After `Group.bind(world.columns.a, world.columns.b)`, an insert in the group doesn't reach the world. README.md warns of this.
6. **Repeated removal requests take memory,** unlike repeated destructions. An update of 20,000 entities, whose visitor requested its own removal at each visit of a nested join of 20,000, peaked at 1.5 GB. Its time was 1 s.

### What's called proved
I planted two slips in a scratch copy of `with_destructions`. One left the destroyed entities' values behind, and the other started the handles again once nobody was alive. `stet prove` passed with both, and the tests caught both. So README.md now says that two rules are only tested for `with_destructions`: that handles stay dead, and that a new entity has no values.
