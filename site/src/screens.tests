// What has to be in sight, on screens of every size.
import test_tabs { BoundingBox, css }
import ./playing { lie_for_3, open_still, say }

with test_tabs

fn bottom(box: BoundingBox) -> F64 { box.y + box.height }

// This allows a pixel for rounding.
fn holds(outer: BoundingBox, inner: BoundingBox) -> Bool {
  outer.x - 1.0 <= inner.x
    and outer.y - 1.0 <= inner.y
    and inner.x + inner.width <= outer.x + outer.width + 1.0
    and bottom(inner) <= bottom(outer) + 1.0
}

test "the cricket's longest advice leaves room to read the first remark" {
  tab = open_still(1)
  tab.resize(900, 700)
  say(tab, lie_for_3)
  expect holds(tab.bounding_box(css(".script")), tab.bounding_box(css(".script li")))
}
