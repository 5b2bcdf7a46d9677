// Gives people their names, and keeps anyone from taking a colleague's.
import error
import server/backend { Tx }
import ./state { State, UserName, name_key }

pub fn set(edit db: State, tx: Tx, user_id: Str, name: UserName) {
  // The rules would all hold if every name were refused.
  claim succeeds == is_free_for(old db, tx, user_id, name)
  claim if succeeds { db.names.row(Text(user_id)) == name }
  claim db.names.differs_only_at(old db.names, Text(user_id))

  if not is_free_for(db, tx, user_id, name) {
    fail error.with_field(error.bad_request("That name is taken. Choose another."), "name")
  }

  db.names.put(user_id, name)
}

// Returns "Admin", or if that's taken, the first of "Admin 2", "Admin 3" and so on that isn't.
pub fn for_new_admin(db: State, tx: Tx, user_id: Str) -> UserName {
  var name: UserName = "Admin", count = 1
  while not is_free_for(db, tx, user_id, name) {
    count += 1
    name = "Admin {count}"
  }

  name
}

// People may keep a name that they already share. A withdrawn invitation has no account, and its
// row is only there for a finished season to show.
fn is_free_for(db: State, tx: Tx, user_id: Str, name: Str) -> Bool {
  claim result
    == ((db.names.row(Text(user_id)) is some(own) and name_key(own) == name_key(name))
      or every id: Text {
        if db.names.row(id) is some(other) and name_key(other) == name_key(name) {
          tx.members.get(id) is none
        }
      })

  holders = db.names.all_with_key(it => it.by_key, name_key(name)).keys()
  holders.has(Text(user_id)) or holders.all(id => tx.members.get(id) is none)
}
