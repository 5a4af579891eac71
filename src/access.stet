// Who may see what. A team may do anything with its own rows, and other modules can look inside a
// row only through these functions.
import server/private_rows { Private, Reader }
import server/saved_state { Tx }

// The team that a request or a change acts for.
pub check Viewer { reader: Reader }

// Who a change is for, which a handler can't set.
pub fn writer_for(tx: Tx) -> Viewer {
  claim result.reader.owner == tx.user_id

  Viewer { reader: private_rows.read_as(tx.user_id) }
}

pub fn Viewer.team(self) -> Str { @reader.owner }

// The key of one of the team's models.
pub fn Viewer.key(self, id: Str) -> (Text, Text) { (@team(), id) }

// Marks a row as the team's, to be stored.
pub fn Viewer.own<T>(self, take row: T) -> Private<T> { Private(@team(), row) }
