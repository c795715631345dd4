# Reviews

## 2027-01-07, of d21cf90 (worlds and emptying)
No bug found.

### What I tried
All of it was done from programs that import the package.
- **Against Maps, in an optimized build.** 3,000 random runs of all eight joins, with seven filters and visitors that edit, remove and fail. Columns had from none to over 140,000 entities, with sizes around 64, 256 and 65,535, and numbers that were dense, spread out, or at both ends of the u32 range. Also 1,500 worlds of four levels each, with requested destructions, handles from earlier levels, values stored by mistake, and copies. Every answer agreed.
- **Size and time.** A million numbers in seven patterns, numbers that keep counting up, a column that keeps crossing 65,535 values, and 12 million entities 110 apart, whose index is over 4 GB. Nothing was wrong or took far too long. Emptying a million entities took 4.4 ms, and the next level ran about as fast as in a new world.
- **Other types.** Text, NaN, optionals, Maps, trees, functions, a unique type and a column as values, and worlds with private fields, nested records, tuples, or their own `Columns` and `Clearable`. Each importing program still proved, and those that I ran gave the right answers. So did a visitor that sleeps.
- **Misuse.** The compiler refused `clear` from a group's join, update or `edit_columns`, through a helper or a getter, and under a filter on one of the world's columns. It also refused changes to a stored filter's column.

### For the owner to decide
I saw each of these. An owner could fairly accept them, but they could hurt a user.
1. **A short name for a column gets past the refusal.** After `health = world.columns.health`, a visitor of `join(health, …)` may call `world.destroy` or `world.clear`, with no error or warning, as the join then walks a copy. With entities 0 to 3, a visitor that destroyed 3 was still given 3. It stored 99 under each number that it was given, and the next entity to be created had that 99. `edit health = …` is refused. Does the ticket's case 7 mean to cover this?
2. **Replacing a world revives handles.** Copy a world as `saved`, create and destroy an entity, then do `world = saved` and create another: the destroyed handle is alive again. The same happens if a level is restarted by `world = World.new(…)` and not by `clear`. Likewise, one world's first handle destroys another world's first entity. README.md's first limit covers these, but a game that loads a checkpoint could meet them.
3. **A world's entities can be replaced without its columns.** `world.entities = World.new(…).entities` compiles, as does assigning to `entities` inside `with_destructions`. Every value stays, for the next entities to inherit, and old handles come back to life.
4. **A value under a dead number goes to its next owner.** Empty a world, store 99 under 0, and create an entity: it has 99. This is README.md's second limit.
5. **Binding a column that's still in use copies it.** After `Group.bind(world.columns.a, world.columns.b)`, an insert in the group doesn't reach the world. README.md warns of this.
6. **Repeated removal requests take memory,** unlike repeated destructions. An update of 20,000 entities, whose visitor requested its own removal at each visit of a nested join of 20,000, peaked at 1.5 GB. Its time was 1 s.

### What's called proved
I planted two slips in a scratch copy of `with_destructions`. One left the destroyed entities' values behind, and the other started the handles again once nobody was alive. `stet prove` passed with both, and the tests caught both. So README.md now says that two rules are only tested for `with_destructions`: that handles stay dead, and that a new entity has no values.

## 2027-01-07, of 3fd7ffd (where the review above didn't look)
No bug found. I didn't check what README.md calls proved, as this review was told to skip that.

### What I tried
- **Other targets.** The tests pass as JavaScript and as Wasm, apart from the three that count memory, which can't run there. The simulation prints the same totals and order on both as it does natively. I couldn't try ARM, macOS or Windows.
- **Visitors in vector code.** 20,000 random runs against plain loops, in a plain build, a release, `--no-avx512`, `--min` and JavaScript. The visitors kept running sums of floats, read what the previous visit wrote, or failed partway through a block, and the excluded entities held values that would overflow or divide by zero. Every answer agreed, to the bit.
- **Larger callers.** Joins nested four deep, a visitor that recurses through a join 5,000 deep, and `update3` inside `edit_columns` inside `with_destructions`. A world of 64 columns and 8 groups, with 96 joins, built in 5 s and proved in 94 s. The package and importing programs pass `stet release`, and `stet prove deps` passes without the saved proofs.
- **Hidden work.** I timed 21 calls with 1,000 entities and again with 2 million. All eight joins follow their smallest required column, and neither they, `with_destructions` nor binding copied a large column. Only `edit_columns` grew, as README.md says, and a join that fails at its first match, from 0.7 to 7 µs.
- **The largest index.** 18.4 million entities 120 apart, which is over 2^31 slots and 9 GB. Joins were right with and without AVX-512.
- **Interruptions.** Three tasks that joined one world at once got the right sums. An update that was canceled in its visitor's sleep kept its edit, and made its removal and its destruction. After a panic inside `edit_columns`, a Python caller's object is closed, so it can't see the group without its columns.
- **Misuse.** The compiler refused edits through `group.first` or `entities()`, one column passed twice to `update2`, an update filtered by its own column, and removing or destroying in a `for` over the same column. It refused a request on a copy of `removals`, and warned of one on a copy of `destructions` in a record.

### For the owner to decide
I saw each of these. The numbers go on from the list above.

7. **A helper's parameter gets past the refusal too,** as the short name does in case 1. Call `fn cull(edit world: World<P>, health: Column<Int>)` as `cull(edit world, world.columns.health)`, and a visitor of `join(health, …)` may call `world.clear()`. It's released with no warning. With entities 0 to 3, the visitor emptied the world at 0, went on visiting, and stored 99 under each number. The next entity to be created had that 99. Each such call also copies the column: one call for each of 200,000 entities took 34 s, though the compiler did warn of that loop.
8. **A world can't be saved with its handles.** `Handle` and `Column` have neither `Json` nor `Bytes`, and a handle can't be put in a string, so a record that holds one can't be saved. A user has to save numbers and build a new world, whose handles are different. Nothing asks for saving, but README.md doesn't say that it's missing.
9. **Removals can leave a column on the slow path.** Store 0 to 999,999, then 100,000 entities from 10,000,000 on, and then remove the first million. An `update2` of two such columns takes 835 µs, where it takes 209 µs if the removals come first. Joins never mend that, and it took between 20,000 and 30,000 more inserts. README.md says "an insert now and then rebuilds the index", but a level that's loaded before the last is unloaded may have no more inserts.
10. **`World.new` accepts columns that have values.** After `World.new(world.columns)`, the new world's first entity has the old entity 0's values. This is README.md's second limit again.
11. **A program under `must not panic` can't be released with the package.** In README.md's first example, `insert`, `bind` and all three joins are rejected, for guards inside the package. `must only panic explicitly` passes.
