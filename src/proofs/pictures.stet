// Why two pictures that agree wherever two edges cross agree at every pixel.
part of pictures

spec fn Picture.has_edges_in(self, xs: [Int], ys: [Int]) -> Bool {
  xs.has(0)
    and xs.has(@frame_width)
    and ys.has(0)
    and ys.has(@frame_height)
    and every box in @boxes {
      xs.has(box.left) and xs.has(box.right) and ys.has(box.top) and ys.has(box.bottom)
    }
}

// The greatest edge that's at most `position`.
spec fn edge_before(edges: [Int], position: Int) -> Int? {
  claim if result is some(found) { edges.has(found) and found <= position }
  claim every edge in edges {
    if edge <= position { result is some(found) and edge <= found }
  }

  last = try edges.last()
  earlier = edge_before(edges[..edges.size - 1], position)
  if last <= position { max(last, earlier else last) } else { earlier }
}

proof fn paint_comes_from_a_corner(picture: Picture, xs: [Int], ys: [Int], x: Int, y: Int) {
  require picture.has_edges_in(xs, ys)
  claim if edge_before(xs, x) is some(left) and edge_before(ys, y) is some(top) {
    picture.paint_at(x, y) == picture.paint_at(left, top)
  } else {
    picture.paint_at(x, y) == page_color
  }
}
