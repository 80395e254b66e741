[package]
name = "viewer"
version = "0.1.0"
edition = "2021"

[dependencies]
stet_heatmap = { path = "../../dist/rust" }
