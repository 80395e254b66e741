//! The parts of the viewer that its command and its tests share.
pub mod picture;
pub mod sample;
