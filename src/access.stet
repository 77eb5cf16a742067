// Who may do what. Handlers look inside rows only through these functions, and don't test the
// caller themselves.
//
// An account is a team, which may do anything with its own rows.

import server/http
import server/private_rows { Private, Reader }
import server/saved_state { Tx }
import ./bridge { Bridge }
import ./state { State }

// Who is asking. The field is private, so that handlers can't test a role or read a row themselves.
pub check Viewer { reader: Reader }

pub fn viewer_for(caller: http.SignedIn<Text>) -> Viewer {
  claim result.reader.owner == caller.id

  Viewer { reader: private_rows.read_as(caller.id) }
}

// Who a change is for, which a handler can't set. Use this inside a change, so that a proof of the
// rules knows it too.
pub fn writer_for(tx: Tx) -> Viewer {
  claim result.reader.owner == tx.user_id

  Viewer { reader: private_rows.read_as(tx.user_id) }
}

// A team's bridge is bare until something is saved for it.
pub fn bridge(state: State, viewer: Viewer) -> Bridge {
  stored = state.bridges.get(viewer.reader.owner) else return Bridge()
  stored.read(viewer.reader) else panic("a bridge is stored under its owner's id")
}

pub fn save_bridge(edit state: State, viewer: Viewer, take changed: Bridge) {
  state.bridges.put(viewer.reader.owner, Private(viewer.reader.owner, changed))
}
