// The store's rules for the price lists, which `State.rules` runs.
import server/saved_state { Tx }
import ../roles { Role }
import ../state { State }

pub fn price_lists(before: State, after: State, edit tx: Tx) {
  is_buyer = tx.role >= Role.buyer.rank()
  only_buyers_post =
    is_buyer or after.price_lists.all_changes(before.price_lists, (_, _, _) => false)
  kept_only_buyers_post = tx.keeps_rule("only a buyer posts prices", only_buyers_post)
  proved require kept_only_buyers_post

  lists_stay = after.price_lists.all_old_rows(before.price_lists, _ => false)
  kept_lists_stay = tx.keeps_rule("a posted price list is never rewritten", lists_stay)
  proved require kept_lists_stay

  is_next = after.price_lists.all_changes(before.price_lists, (number, _, _) => {
    before.price_lists.size() < number <= after.price_lists.size()
  })

  kept_is_next = tx.keeps_rule("a new price list takes the next number", is_next)
  proved require kept_is_next
}
