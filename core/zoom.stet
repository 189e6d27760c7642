// How positions are drawn as pixels.

// A zoom's width or span.
pub type Extent = Int where it >= 1

// A `span` of positions is drawn across a `width` of pixels.
pub data Zoom { width: Extent, span: Extent }

pub const unzoomed = Zoom { width: 1, span: 1 }
