// Who may see what. A team may do anything with its own rows, and other modules can look inside a
// row only through these functions.
import error
import server/http
import server/jobs
import server/private_rows { Private, Reader }
import server/saved_state { Tx }
import ./model { Fit, Model, Refit }
import ./state { State }

// The team that a request or a change acts for.
pub check Viewer { reader: Reader }

pub fn viewer_for(caller: http.SignedIn<Text>) -> Viewer {
  claim result.reader.owner == caller.id

  Viewer { reader: private_rows.read_as(caller.id) }
}

// Who a change is for, which a handler can't set.
pub fn writer_for(tx: Tx) -> Viewer {
  claim result.reader.owner == tx.user_id

  Viewer { reader: private_rows.read_as(tx.user_id) }
}

// Only the library makes a Job, from one that was saved.
pub fn fitter_for(job: jobs.Job<Refit>) -> Viewer {
  claim result.reader.owner == job.value.team

  Viewer { reader: private_rows.read_as(job.value.team) }
}

pub fn Viewer.team(self) -> Str { @reader.owner }

// The key of one of the team's models.
pub fn Viewer.key(self, id: Str) -> (Text, Text) { (@team(), id) }

// Marks a row as the team's, to be stored.
pub fn Viewer.own<T>(self, take row: T) -> Private<T> { Private(@team(), row) }

// Looks inside a row that was found under the team's key.
pub fn Viewer.open<T>(self, stored: Private<T>) -> read T {
  from stored
  claim stored.owner == @reader.owner

  stored.read(@reader) else panic("a row belongs to the team in its key")
}

// Another team's model gets 404, as if it didn't exist.
pub fn Viewer.model(self, state: State, id: Str) -> Model {
  copy @open(error.found(state.models.get(@key(id))))
}

// The same, where it's no error for the model to be gone.
pub fn Viewer.find_model(self, state: State, key: (Text, Text)) -> Model? {
  copy @open(try state.models.get(key))
}

// The number of the model's fit that's in memory.
pub fn Viewer.fit_in_memory(self, state: State, key: (Text, Text)) -> Int? {
  state.fits.read(key, stored => @open(stored).number)
}

// The floor of the model's fit in use, or none before its first.
pub fn Viewer.floor_in_use(self, state: State, id: Str) -> Int? {
  state.fits.read(@key(id), stored => Int(@open(stored).floor))
}

// Passes the fit that's `named`, or else the one in use, to `use`. That one isn't copied.
pub fn Viewer.read_fit<R: Owned>(
  self,
  state: State,
  id: Str,
  named: Int?,
  use: fn(Fit) -> R fails error.Error,
) -> R {
  key = @key(id)
  if not state.models.has(key) { fail error.not_found() }
  if named is some(number) and @fit_in_memory(state, key) != number {
    return state.spare_fits.read((@team(), id, number), stored => use(@open(stored)))
      else fail no_fit()
  }

  state.fits.read(key, stored => use(@open(stored)))
    else fail error.conflict("this model hasn't been fitted yet", code: "not_fitted")
}

pub fn no_fit() -> error.Error {
  error.new(404, "this model keeps no such fit", code: "no_fit")
}
