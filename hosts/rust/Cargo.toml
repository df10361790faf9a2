[package]
name = "apiary"
version = "0.1.0"
edition = "2021"

[dependencies]
stet_hive = { path = "../../dist/rust" }
