// All that the server saves. A change edits a draft of it, which is dropped if the change fails.
import server/saved_state
import server/store
import ./controller { Controller }
import ./order { OrderForm }
import ./units { Speed }

// When the latest saved tick ended, and how fast the furnace was running.
pub data LastSave { at: Moment, speed: Speed }

pub type State {
  pub form: OrderForm = OrderForm {},
  pub controller: Controller = Controller.new(),
  pub last_save: LastSave? = none,
}

pub State is store.Tables

pub State is saved_state.Stored {
  // The rules are claims on Furnace and Chamber, so there's nothing left to check here.
  fn rules(_before: State, _after: State, edit _tx: saved_state.Tx) {}
}

pub const database = saved_state.Database<State>.new()
