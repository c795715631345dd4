# columns
This package stores the objects of a game or a simulation, where each object has its own mix of properties, such as position, speed and health. It lets you loop quickly over the objects that have some properties and lack others.

- An **entity** is an object, which is named by a number.
- A **column** holds one property's values, packed side by side, for the entities that have it.
- A **join** calls your function, the **visitor**, for each entity that's in some columns and not in others.
- A **group** keeps two columns in the same order, so that joining them is faster.
- A **world** owns your columns. It creates entities, and destroys them in all its columns at once.

Its main rules are proved, such as that a column has no holes and that a join reaches each match once. [The last section](#whats-proved-and-whats-tested) says what's proved and what's only tested.

## First steps
Make a program with `stet new game tool empty`, and in its folder add the package with `stet add PATH_TO_THIS_FOLDER sim/columns`. Put either example below in src/main.stet, and run it with `stet run src/main.stet`.

### Store values and join them
This program chooses its own entity numbers. It moves three entities, one of which is frozen and one of which leaves the map.

```stet
import sim/columns { Column, Group, join, update2, without }

fn main() {
  var positions = Column<Int>.new(), speeds = Column<Int>.new(), frozen = Column<()>.new()
  positions.insert(1, 0)
  speeds.insert(1, 5)
  positions.insert(2, 98)
  speeds.insert(2, 5)
  positions.insert(3, 40)
  speeds.insert(3, 5)
  frozen.insert(3, ())

  // Move whatever isn't frozen, and remove what has left the map.
  update2(edit positions, edit speeds, without(frozen), (entity, edit x, speed, edit removals) => {
    x += speed
    if x > 100 { removals.request(entity) }
  })

  // Columns that are often joined are faster as a group.
  var motion = Group.bind(positions, speeds)
  motion.update(without(frozen), (_, edit x, speed, _) => x += speed)

  join(motion.first, (entity, x) => Console.print("{entity} is at {x}"))  // 1 is at 10, 3 is at 40
}
```

### Create and destroy entities in a world
List your columns and groups as the fields of a `data` record, and make a world from it. A world reuses the numbers of the entities that you destroy. So to remember an entity, keep its `Handle`, which never comes to mean another.

```stet
import sim/columns { Column, Group, Handle, World, join, without }

data Properties {
  health: Column<Int> = Column.new(),
  targets: Column<Handle> = Column.new(),
  motion: Group<Int, Int> = Group.new(),
}

fn main() {
  var world = World.new(Properties {})
  (hare, hare_handle) = world.create()
  world.columns.health.insert(hare, 1)
  world.columns.motion.insert(hare, 0, 5)
  (fox, _) = world.create()
  world.columns.targets.insert(fox, hare_handle)

  // Each hunter bites its target, if that's still alive.
  world.with_destructions((edit properties, edit entities, edit destructions) => {
    join(properties.targets, (_, target) => {
      prey = entities.number_of(target) else return
      edit health = properties.health.get(prey) else return
      health -= 1
      if health <= 0 { destructions.request(target) }
    })
  })

  // The rock gets the hare's number, but not its values or its handle.
  (rock, _) = world.create()
  Console.print("the rock is {rock}")  // the rock is 0
  if not world.entities.is_alive(hare_handle) { Console.print("the hare is dead") }

  join(world.entities.living, without(world.columns.health), (entity, _) => {
    Console.print("{entity} has no health")  // 1 has no health, 0 has no health
  })

  // The next level starts from an empty world.
  Console.print("{world.clear()} were left")  // 2 were left
}
```

That's enough to start with. The next four sections describe each call, and it's worth reading the [limits](#limits) before you build much. demo/main.stet is a longer example, which you can run with `stet run demo/main.stet`.

## Columns
An `Entity` is any u32, which you choose or get from a world. Lookups take constant time, as do inserts and removals (amortized). They're fastest if your numbers are close together, as a world's are.

| `Column<T>` | What it does |
|-|-|
| `insert(entity, value)` | Stores a value, and returns the one that it replaces. |
| `remove(entity)` | Takes a value out and returns it. The last value moves into the gap. |
| `get(entity)`, `has(entity)` | Finds a value, which you can change in place. |
| `entities()`, `values()` | The packed arrays, in the same order. You can change the values. |
| `size()`, `is_empty()`, `clear()` | As on a list. |

## Joins
| Columns | To read | To edit and remove | The visitor gets |
|-|-|-|-|
| One | `join(a, visit)` | `update(edit a, visit)` | `entity, a` |
| Two | `join2(a, b, visit)` | `update2(edit a, edit b, visit)` | `entity, a, b` |
| Three | `join3(a, b, c, visit)` | `update3(edit a, edit b, edit c, visit)` | `entity, a, b, c` |
| A group | `group.join(visit)` | `group.update(visit)` | `entity, first, second` |

A join walks its smallest required column, and visits the matches in that column's order. If the visitor fails, the join stops and passes the failure on.

**Filters.** Each join can take a filter before the visitor. It requires or excludes any number of other columns, as in `having(enemies).without(frozen).without(hidden)`. A column that it requires is walked if it's the smallest. For the value in such a column, use its `get`.

**Removals.** An update's visitor also gets `edit removals`. `removals.request(entity)` removes any entity from all the columns that the update edits. With two or three columns, `removals.first.request(entity)` removes it from just the first, and `second` and `third` work in the same way. Removals take effect when the join ends, even by a failure, so an entity is still visited after its removal has been requested. Repeating a request does nothing and takes no memory.

An update makes all of its first column's removals, then its second's, and then its third's. Each column's go in the order first requested for that column. In a group, a removal from one column can reorder both, so the order of the columns shows there. Suppose that both hold 0 to 3, and a visitor requests the removal of 0 from the second and then of 1 from the first. The removal of 1 is made first, which leaves 2, 3 and 0 in the first column, and 2, 3 and 1 in the second.

**Other columns.** A visitor can directly change a column that isn't part of the join. The compiler refuses a visitor that changes a filter's column, or that names a column that's being updated. To read other entities' values there, copy the column first.

## Groups
A group owns two columns. The entities that are in both come first in each, in the same order, so the group's joins find their values without any lookups.

Once you've bound a column, reach it only through the group. If you use its old name again, or bind it twice, the group gets a copy without any warning, and changes to one don't reach the other.

| `Group<A, B>` | What it does |
|-|-|
| `Group.new()`, `Group.bind(a, b)`, `unbind()` | Makes a group, and takes one apart. |
| `first`, `second` | The columns, to read or to use in any `join` or filter. |
| `entities()`, `front_size`, `has(entity)` | The front section. |
| `insert_first`, `remove_first`, `get_first`, and the same for `second` | As on a column. |
| `insert(entity, a, b)`, `remove(entity)` | Changes both columns. |
| `edit_columns((edit first, edit second) => …)` | Lends the columns, as for an `update2` with another column. It then binds them again, which looks at every entity of the smaller one. |

## Worlds
| `World<C>` | What it does |
|-|-|
| `World.new(columns)` | Makes a world. It stops the program if any column or group has a value. A type with a `remove_values` of its own isn't checked. |
| `columns` | Your record, to read, change and join as usual. |
| `create()` | Returns a number and a handle. It takes the most recently freed number that's still free, or else the lowest never used, starting at 0. |
| `entities.is_alive(handle)`, `entities.number_of(handle)` | Says whether an entity is alive, and gives its number only while it is. |
| `entities.handle_of(number)` | The handle of the living entity with that number, or none. |
| `entities.living` | A column of each living entity's handle, which you can't change. Count it with `size()`, or use it in any reading join or any filter. |
| `entities.snapshot()` | A copy of the entities as they are now, to ask about handles later. |
| `destroy(handle)` | Removes the entity's values from every column and group, frees its number and returns true. For a dead handle it just returns false. |
| `clear()` | Empties the world, and returns how many entities were alive. |
| `with_destructions((edit columns, edit entities, edit destructions) => …)` | Wraps a join whose visitor calls `destructions.request(handle)`. |

Handles can be compared, used as keys and stored in columns, and they sort in the order that they were created. A copy of a world is independent, starts with the same handles alive, and would hand out the same numbers. Creating, destroying and checking take constant time (amortized) for a given set of columns. Memory follows the most entities that were alive at once since the world was new or emptied.

**Destroying during a join.** Wrap each outermost join in a `with_destructions` of its own, which this page calls a wrapper. Joins that are nested in it are covered too, and use the same `destructions`. A requested entity stays alive, keeps its number and values, and is still visited, until the wrapper's closure ends, even by a failure. The destructions then follow the join's own removals, in the order first requested. Repeated requests, and those for dead handles, do nothing.

**Creating during a join.** Any visitor can ask `entities` about handles. In a wrapper it can also call `entities.create()`. The new entity is alive at once, and stays so if the join fails.

**Between levels.** `clear()` destroys every entity and empties every column and group, even of values that were stored under numbers that weren't alive. Groups stay bound and numbers start again from 0. Handles from before stay dead, and no later handle equals one of them. It frees all the world's memory, though Stet's allocator may keep some for the rest of your program.

## Limits
**Entity numbers and memory**
- A column holds at most 2^32 - 1 values.
- A column's index has a slot for each number in one range, around its main run of entities. Entities outside the range go in a hash table. Joins on those are three to five times slower with 10,000 entities, and about ten times slower with a million.
- A slot takes two bytes, or four once the column has over 65,535 values. So unused numbers inside the range cost memory, and a million entities that are 100 apart take about 450 MB.
- You can reuse numbers or keep counting up, since an insert or a removal now and then rebuilds the index around the entities that are there. So joins are about as fast whether you unload a level before or after you load the next. But only `clear` is sure to free memory.

**Mistakes that aren't caught**
- If you store a value under a number that isn't alive, the number's next owner gets that value.
- A handle only means something in its own world, and in copies of it that are made after the handle.
- You can replace a whole world, as when a game loads a checkpoint. The result knows only the deaths and handles of the world that you put in. So an entity that was destroyed after the checkpoint is alive again, and a handle that was made after it can come to mean another entity. Restart a level with `clear()`, and not with a new world.
- You can also replace a world's `columns`, and nothing checks that the new ones belong with its entities. Giving a saved world today's columns, and putting that world in, revives its handles with other entities' values.
- A join under another name for a column may walk a copy, and then the compiler refuses nothing. After `health = world.columns.health`, a visitor of `join(health, …)` can destroy an entity or empty the world, and it's still given the dead. A value that it stores for one goes to the number's next owner. The same happens when a helper is passed both `edit world` and one of its columns.
  - The column is copied if the world could change while the name is in use, so such a helper can pay for a copy at every call. That takes as much memory as the column, and time in proportion to it, however little the join visits.
  - To keep the refusal and avoid the copy, write `health: read Column<Int> = world.columns.health`, or `edit health = world.columns.health` to change it. Pass a helper just the world, and name the column inside. A `read` parameter doesn't help.

**What you can't do**
- The compiler refuses the world's own `create`, `destroy`, `clear` and `with_destructions` inside a wrapper, or in a join of the world's columns, unless that join walks a copy. It also refuses `entities.create()` in a join that uses the living. A visitor can't request a `clear`.
- The compiler refuses to replace a world's `entities`, inside a wrapper or outside, or to build a world around them.
- Entities can't move to a world with another type of columns.
- Handles, columns and worlds can't be saved to a file, as they have no `Json` or `Bytes`. A checkpoint is a copy in memory.
- A program under `must not panic` can't be released with this package, which keeps some guards at run time. `must only panic explicitly` accepts those.

**What your own types and helpers need**
- A world's record may also hold other such records and tuples. A record with private fields needs the line `Properties is Columns, Clearable { may edit }`, though it can leave out `Clearable` if you never empty the world.
- The entities that a wrapper lends have a type of their own, which can't be copied except by `snapshot()`. So a helper that creates takes `edit entities: LentEntities`, and one that asks about either kind is written `fn is_near<L>(entities: Entities<L>, …)`. A helper that creates in two wrappers' worlds also needs the line `from constants`.

## Speed
These are for 10,000 entities with an F32 in each column, inserted in random order. To time your own machine, run `stet build bench/main.stet -o tmp/bench && tmp/bench 10000`.

| One pass | Time |
|-|-:|
| A loop over two plain lists | 1.3 µs |
| `group.update` | 1.3 µs |
| `group.update` that excludes 1% | 2.5 µs |
| `update2` | 19 µs |
| `update2`, with numbers in two distant ranges | 53 µs |
| `update2`, with numbers from all over the u32 range | 92 µs |
| `join2` with a column of 100 entities | 0.2 µs |

bench/simulation.stet is a whole simulation with eight columns. Each frame runs five joins, looks up 5% of the entities, and replaces 1%. Run it with `stet build bench/simulation.stet -o tmp/simulation && tmp/simulation 50000 4000 reused`. With `reused` or `fresh` it chooses its own numbers. With `world`, a world creates and destroys the entities, and each lookup goes through a handle.

| Entities | Frames | Numbers | Time | Peak memory |
|-:|-:|-|-:|-:|
| 50,000 | 4,000 | `reused` | 1.3 s | 3.6 MB |
| 50,000 | 4,000 | `fresh` | 1.6 s | 8.8 MB |
| 50,000 | 4,000 | `world` | 1.9 s | 5.0 MB |
| 5,000 | 40,000 | `reused` | 1.0 s | 0.6 MB |
| 5,000 | 40,000 | `fresh` | 1.1 s | 1.7 MB |
| 5,000 | 40,000 | `world` | 1.2 s | 0.8 MB |

Emptying a world of a million entities with four small properties takes under 5 ms.

All these times are from a machine with AVX-512.

## What's proved, and what's tested
The rules about which values a column holds, which entities a join reaches and which handles are alive are proved, with the gaps that are named below. Speed, memory and the order that a removal leaves are mostly only tested.

Each rule that's called proved holds for calls that return or fail. Nothing proves that a call doesn't panic, and bounds that the compiler doesn't prove are checked at run time. Each proof is checked for a few types of value, such as Int and F32, and for the visitors that this project passes. The laws about visitors are in laws/, and matches.stet says what a join has to visit.

**Columns and groups**
- A column has no holes. `entities()` has each of its entities once, and `values()` has their values in the same order.
- Inserting, removing or overwriting a value, in a column or in a group, does just that, and leaves every other value as it was.
- A group's front section holds exactly the entities that are in both columns, in the same order.
- Binding and unbinding change no value. `edit_columns` lends the group's own columns, and keeps the values that are left in them, even after a failure.

**Joins.** These are proved of all eight, with any filter.
- A visitor is only given matches, each with its own values. For an update that's proved of a visitor that requests removals, but edits nothing.
- A join reaches every match exactly once, unless a failure stops it.
- It goes in the order of the smallest required column, and a tie goes to the one that's named first. A group's front section counts as a column.
- A join fails just when its visitor has, and doesn't call it again after that.
- Requesting a removal doesn't change what a join reaches. Once the join has ended or failed, each column loses just the entities that were requested for it.
- A column's requests list each entity once, in the order first requested. That a repeat takes no memory is only tested.
- An edit changes the visited entity's own values, and no others, and it stays whether the update ends or fails. That's proved of a visitor that edits every entity, and of one that edits one entity, requests removals and fails.

Those proofs hold for columns of any size, with any entity numbers. They leave a gap at the line in each join that hands a match to your visitor. It's only tested that this line calls it once for each match, that one visit's requests are still there at the next, and that the failure is the visitor's own.

**Worlds.** What's said of `World.new`, `destroy`, `clear` and `with_destructions` is proved for a world of two columns and a group. Other worlds, such as those with nested records or tuples, are only tested. No proof covers replacing a whole world or its `columns`.
- A destroyed entity's handle is never alive again, whatever `create`, `destroy` and `clear` do later.
- No two living entities share a number, and `living`, `handle_of`, `number_of` and `is_alive` agree.
- Creating takes the most recently freed number, or the lowest that isn't alive if none is free, and changes no other entity's life.
- `destroy` removes all the entity's values, and changes no other entity's life or values. With a dead handle it changes nothing.
- A new world has no values. That's checked on every call of `World.new`, and it's only tested that empty columns pass.
- If you only store values for the living, a new entity has none, even if `destroy` or `clear` freed its number.
- `with_destructions` ends the lives of just the requested entities, whether its closure ends or fails, and fails just when that has. That's proved of a closure that makes any number of requests and does nothing else. That dead handles stay dead is proved of a closure that creates one entity and makes one request. The rest is only tested: that the destructions wait for the closure to end, go in order and remove just those entities' values.
- `clear` returns how many were alive, and leaves nobody alive and no value in any column or group. Every earlier handle is dead for good.
- An emptied world hands out the same numbers as a new one, through any series of creations and direct destructions. That it gives its memory back is only tested.

**Time**
- A join only walks an excluded column if that's smaller than its smallest required column.
- Once the index has been rebuilt with n values, an insert only rebuilds it again when its slots have to widen, after at least n / 8 inserts, or when fewer than three quarters of n values are there.
- A removal that leaves n values only considers a rebuild if there have been n / 16 removals since that was last done.
- An insert never grows the index past 1,344 slots for each value, and 65 more.

It's only tested that inserts and removals take constant time on average, by counting the work that rebuilds do. tests/programs/unload.stet times updates after a level is unloaded, and removals that keep changing which of two ranges is larger. No other test or proof measures time.

**Only tested.** The tests check the following, mostly against Maps and a plain version that also fixes every order.
- All eight joins from end to end, with visitors that edit, remove and fail, on columns from a few entities to over 65,535.
- Where an insert or a removal leaves a column's entities, the order in which an update makes its removals, and the order of the living.
- Creating entities and requesting destructions from all eight joins, nested joins, and copies of a world, with an emptying between levels.
- That a world allocates nothing more while the same number of entities come and go.
- That the index's range covers the largest run of entities, whatever cycle they were added in, follows numbers that count up, and moves to the next level's when the last is unloaded.

Plain tests run vector code a lane at a time. So test/vectors.sh runs the join tests again on real instructions, and test/simulation.sh checks the built simulation, with up to a million entities. tests/programs/churn.stet reuses one number 20 million times, tests/programs/levels.stet empties worlds of a million entities under a limit on memory, tests/programs/requests.stet repeats 400 million removal requests under another, and test/misuse.sh checks what the compiler refuses to do to a world.

A program that imports the package proves a few of its claims again, for its own types. test/importer.sh checks that with the examples above.
