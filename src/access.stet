// Who may do what. Handlers look inside rows only through a Viewer, and don't test the caller
// themselves.
import error
import server/http
import server/private_rows { Private, Reader }
import ./state { State }

// Someone who works in a shop, as of one read or change.
pub check Viewer { reader: Reader }

pub fn viewer_for(state: State, caller: http.SignedIn<Text>) -> Viewer {
  claim if succeeds { result.reader.owner == caller.id }

  if not state.shops.has(caller.id) { fail error.forbidden("open a shop first", code: "no_shop") }
  Viewer { reader: private_rows.read_as(caller.id) }
}

pub fn Viewer.shop(self) -> Str { @reader.owner }

// Looks inside one of the shop's rows.
pub fn Viewer.open<T>(self, row: Private<T>) -> read T {
  from row

  row.read(@reader) else panic("a shop's keys lead only to its own rows")
}
