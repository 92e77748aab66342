// Chooses which changes to send again to a neighbor whose digest differs. Nothing is acknowledged:
// it goes through them all, over and over, until the digests agree.
import ./ballot { Proposal }
import ./wire { page_size }

const pages_per_round = 40

pub type Repair { next_page: Size = 0 }

pub fn Repair.new() -> Repair { Repair {} }

// Returns the pages for one round. The latest changes are the urgent ones, so they always go first.
pub fn Repair.pages(edit self, changes: [Proposal]) -> List<List<Proposal>> {
  claim if changes.last() is some(latest) { result.first() is some(page) and page.has(latest) }

  if changes.is_empty() { return [] }
  older = changes[..max(changes.size - page_size, 0)]
  var pages: List<List<Proposal>> = [copy changes[older.size..]]
  total = older.size.ceil_div(page_size)
  if total == 0 { return pages }

  // The order varies, or a network that drops the end of each burst could always drop the same
  // ones.
  count = min(total, pages_per_round)
  first = Random.below(count)
  for i in 0..count {
    start = (@next_page + (first + i) % count) % total * page_size
    pages.push(copy older[start..].first_items(page_size))
  }

  @next_page = (@next_page + count) % total
  pages
}
