use stet_deadends::State;

/// Any state on the screen "done" is an ending.
pub fn on(screen: &str, saved: impl Into<Vec<u8>>) -> State {
    State {
        screen: screen.into(),
        saved: saved.into(),
        is_ending: screen == "done",
    }
}
