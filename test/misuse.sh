#!/bin/sh
# Some of a world's rules are kept by the compiler. This checks that it refuses to break each one.
. test/shared/setup.sh
enter_importer

refuses() {
  cat > src/main.stet <<END
import sim/columns

fn main() {
  var world = columns.World.new(columns.Column<Int>.new())
  (_, handle) = world.create()
  $2
  _ = world.destroy(handle)
}
END
  if stet check src/main.stet > report 2>&1 || ! grep -q "error: $1" report; then
    echo "'$2' wasn't refused as $1:" >&2
    cat report >&2
    exit 1
  fi
}

# Nothing is destroyed under a join, directly or by an inner wrapper.
refuses edit-overlap 'columns.join(world.columns, (_, _) => _ = world.destroy(handle))'
refuses edit-overlap 'columns.join(world.columns, (_, _) => world.with_destructions((_, _, _) => {}))'
refuses edit-overlap 'world.with_destructions((_, _, _) => _ = world.destroy(handle))'
refuses edit-overlap 'world.with_destructions((_, _, _) => world.with_destructions((_, _, _) => {}))'

# Nor is the world emptied there, and a visitor has no way to ask for that.
refuses edit-overlap 'columns.join(world.columns, (_, _) => _ = world.clear())'
refuses edit-overlap 'columns.update(edit world.columns, (_, _, _) => _ = world.clear())'
refuses edit-overlap 'columns.join(world.entities.living, (_, _) => _ = world.clear())'
refuses edit-overlap 'world.with_destructions((_, _, _) => _ = world.clear())'
refuses not-public 'world.with_destructions((_, edit entities, _) => entities.free_all())'

# The refusal holds under the short names that README.md recommends.
refuses edit-overlap 'health: read columns.Column<Int> = world.columns
  columns.join(health, (_, _) => _ = world.destroy(handle))'
refuses edit-overlap 'edit health = world.columns
  columns.join(health, (_, _) => _ = world.destroy(handle))'

# Nothing is created under a join that uses the living.
refuses edit-overlap 'columns.join(world.entities.living, (_, _) => _ = world.create())'
refuses edit-overlap 'world.with_destructions((_, edit entities, _) => {
    columns.join(entities.living, (_, _) => _ = entities.create())
  })'
refuses edit-overlap 'world.with_destructions((health, edit entities, _) => {
    columns.join(health, columns.having(entities.living), (_, _) => _ = entities.create())
  })'

# Only creating, destroying and emptying changes the living.
refuses private-field '_ = world.entities.living.remove(0)'
refuses private-field 'world.entities.living.values()[0] = handle'
refuses private-field 'columns.update(edit world.entities.living, (_, _, _) => {})'

# A world's entities aren't put back from a saved record or a new world's, in a wrapper or outside.
saved='saved = world.entities; _ = world.destroy(handle)'
new='columns.World.new(columns.Column<Int>.new())'
refuses private-field "$saved; world.entities = saved"
refuses private-field "world.entities = $new.entities"
refuses type-mismatch "$saved; world.with_destructions((_, edit entities, _) => entities = saved)"
refuses type-mismatch "world.with_destructions((_, edit entities, _) => entities = $new.entities)"

# Nor do they get into a world in any other way, or come from another wrapper or from a lent copy.
other='var other = copy world'
refuses private-field "$other; swap(edit world.entities, edit other.entities)"
refuses private-field "$saved; world = columns.World { ..world, entities: saved }"
refuses private-field "$saved; world = columns.World { columns: world.columns, entities: saved }"
refuses unmet-trait 'world.with_destructions((_, edit entities, _) => entities = copy entities)'
refuses borrow-escapes "$other
  world.with_destructions((_, edit ours, _) => {
    other.with_destructions((_, edit theirs, _) => swap(edit ours, edit theirs))
  })"

# There's no way to make a request that's never carried out.
refuses private-field '_ = columns.Destructions {}'
