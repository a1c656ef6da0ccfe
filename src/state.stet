// All that the server saves. A change edits a draft of it, which is dropped if the change fails.
import server/saved_state
import server/store
import ./order { OrderForm }

pub type State { pub form: OrderForm = OrderForm {} }

pub State is store.Tables

pub State is saved_state.Stored {
  fn rules(_before: State, _after: State, edit _tx: saved_state.Tx) {}
}

pub const database = saved_state.Database<State>.new()
