//! The parts of the viewer that its command and its tests share.
pub mod matrix;
pub mod picture;
pub mod sample;

/// Keeps the examples in the README working.
#[cfg(doctest)]
#[doc = include_str!("../../../README.md")]
struct Readme;
