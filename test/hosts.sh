#!/bin/sh
# Builds the library for Rust, and runs the caller and its tests. It runs in the package's folder.
set -e

stet build --lib rust dispatcher.stet -o dist/rust
cargo test --offline --quiet --manifest-path hosts/rust/Cargo.toml
cargo run --offline --quiet --manifest-path hosts/rust/Cargo.toml | diff hosts/rust/demo.txt -
