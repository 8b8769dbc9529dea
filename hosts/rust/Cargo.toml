[package]
name = "portal"
version = "0.1.0"
edition = "2021"

[dependencies]
stet_deadends = { path = "../../dist/rust" }

# Without this, copying states in and out of the library is several times slower.
[profile.dev]
opt-level = 2
