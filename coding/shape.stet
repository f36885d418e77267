// One learned shape, which has a belief about every split but stores only those that aren't blank.
//
// The beliefs are kept in pages of eight nodes. A node's halves are on the page with twice its
// page's number or on the next, so the pages make a tree too.

import hint
import ./batch { Batch, Beliefs }
import ./belief { Belief, blank }
import ./histogram { BucketCount }
import ./tree { Node }

const page_size = 8

type Page = [Belief; page_size]

pub type Shape {
  // The first of these stays blank, and stands for every page that hasn't been learned.
  pages: List<Page> = [],
  // Where each page is in `pages`.
  places: List<u16> = [],
}

// Returns a shape that holds no memory, and can't be used until `reset` is called.
pub fn Shape.unused() -> Shape { Shape {} }

// Makes every belief blank.
pub fn Shape.reset(edit self, bucket_count: BucketCount) {
  @places.grow_to(tree.node_count(bucket_count).ceil_div(page_size), 0)
  @places[0] = 0
  forget(edit @places, 1)
  @pages = [[blank; page_size]]
}

// Nothing is learned about a range before the range that it's in, so this visits only learned
// pages.
fn forget(edit places: [u16], page: Size) {
  if page >= places.size or replace(edit places[page], 0) == 0 { return }
  forget(edit places, 2 * page)
  forget(edit places, 2 * page + 1)
}

pub inline fn Shape.belief(self, node: Node) -> Belief {
  @pages[@places[node / page_size]][node % page_size]
}

// Looks up the belief about each of a batch's splits.
pub inline fn Shape.look_up(self, nodes: [Node], edit beliefs: Beliefs) {
  for lane, node in nodes { beliefs.set(lane, @belief(node)) }
}

// Learns from a batch that has this shape's beliefs.
pub simd fn Shape.learn(edit self, batch: Batch) {
  learned = batch.learned()
  for lane in 0..batch.size {
    node = batch.nodes[lane]
    if @places[node / page_size] == 0 { @add_page(node / page_size) }
    @pages[@places[node / page_size]][node % page_size] = learned.get(lane)
  }
}

fn Shape.add_page(edit self, page: Size) {
  hint.cold_path()
  @places[page] = u16(@pages.size)
  @pages.push([blank; page_size])
}
