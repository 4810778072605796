// Proves that the directives of an edited file are the old ones that remain, in the same order.
//
// `origins` has the index that each of the `remaining` comments had before the edits.
import ../catalog { Catalog }
import ../directives { Comment, Directive, are_in_order, are_read_from, is_prose }
import ./dropped_steps { picks_in_order }

// The index that each directive of `after` has in `before`.
pub spec fn places_of(before: [Directive], after: [Directive], origins: [Int]) -> List<Int> {
  after.map(directive => place_of(before, origins.get(directive.comment) else -1))
}

spec fn place_of(directives: [Directive], comment: Int) -> Int {
  directives.find_where(directive => directive.comment == comment) else -1
}

// Whether each remaining comment is where it was, and is a directive just if it was one.
pub spec fn are_placed_as(
  remaining: [Comment],
  comments: [Comment],
  origins: [Int],
  prefix: Str,
  catalog: Catalog,
) -> Bool {
  origins.size == remaining.size
    and picks_in_order(origins, comments.size)
    and every index, origin in origins {
      remaining[index].start == comments[origin].start
        and is_prose(remaining[index], prefix, catalog)
          == is_prose(comments[origin], prefix, catalog)
    }
}

pub proof fn directives_remain(
  before: [Directive],
  after: [Directive],
  comments: [Comment],
  remaining: [Comment],
  origins: [Int],
  prefix: Str,
  catalog: Catalog,
) {
  require are_placed_as(remaining, comments, origins, prefix, catalog)
  require are_read_from(before, comments, prefix, catalog) and are_in_order(before)
  require are_read_from(after, remaining, prefix, catalog) and are_in_order(after)

  spec places = places_of(before, after, origins)
  claim places.size == after.size and picks_in_order(places, before.size)
  claim every index, place in places { origins.get(after[index].comment) == before[place].comment }

  claim every index, directive in before { places.has(index) or not origins.has(directive.comment) }

  prove every index, place in places {
    0 <= place < before.size and origins.get(after[index].comment) == before[place].comment
  }
}
