// For the tests of other modules, which can't build a State themselves.
pub fn empty_state() -> State { State {} }
