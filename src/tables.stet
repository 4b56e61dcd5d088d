// Comparing a table before and after a save.
import server/store { Indexes, Place, SavedKey }

// No row has been added, edited or removed since `before`. `all_changes` tests only such rows, so a
// test that always fails passes just when there are none.
pub fn is_unchanged<K: SavedKey, V: Copy + Owned + Equal, In: Place<V>, By: Indexes<K, V>>(
  table: store.Table<K, V, In, By>,
  before: store.Table<K, V, In, By>,
) -> Bool {
  table.all_changes(before, (_, _, _) => false)
}
