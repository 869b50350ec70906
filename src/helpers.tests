// What the tests of several modules share.
import ./plane { Plane }
import ./prepare { Page }
import ./sparse { SparsePlane }

// The picture is on white paper, and is too small for the tolerance to matter.
pub fn page_of(picture: Plane) -> Page { Page.of(SparsePlane.of(picture), 0, 1) }
