[package]
name = "score-sample"
version = "0.1.0"
edition = "2021"

[dependencies]
stet_bilingual = { path = "../../dist/rust" }
