#!/bin/sh
set -e
# Builds the library as a crate, and runs the tests of its Rust caller.

stet build --lib rust bilingual.stet -o dist/rust
cargo test --offline --quiet --manifest-path hosts/rust/Cargo.toml
