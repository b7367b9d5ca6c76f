import ./goal { Goal }
import ./inventory { Inventory }
import ./rule { State }

// Both arguments have spaces between their paths. "+a -b" asks to sync a and to exclude b.
pub fn goal_of(files: Str, wishes: Str, allow_missing: Bool = false) -> Goal {
  Goal(Inventory.parse(files.replace(" ", "\n")), wishes.words().map(wish_of), allow_missing)
}

fn wish_of(word: Str) -> (Text, State) {
  (word[1..], if word.starts_with("+") { :synced } else { :excluded })
}
