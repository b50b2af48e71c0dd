# Independent Rebuild Dispatcher

A library for a coordinator in Rust. It assigns package rebuilds to unrelated volunteers and, when
their results differ, orders follow-up builds that vary one circumstance at a time.
